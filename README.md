# Assembly Station Gatekeeper
A UDP server that tells a factory station whether a scanned board belongs there.
