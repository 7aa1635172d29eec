# Notes

## Open questions
- **Who may report?** The spec has no sign-in, so anyone who can reach the port can speak for any station. The server is meant for the factory's own network.
- **What is an optional branch?** Here it's a group of steps that a board may skip, but has to finish once it has begun. A variant that must have extra steps gets a route of its own.
- **Can a board leave quarantine?** The spec has no waiver for a board that's out of oven passes, so there is none.
- **What if a station works on a board without permission?** The spec doesn't say. Here the harm counts (an oven pass, a repair, a failure), and a pass earns nothing.

## Rules that must always hold
1. A board is never cleared for packing until every required test has passed since the last repair affecting it.
2. A retransmitted result never counts as another oven pass.
3. Each board keeps the route version that it started with.
4. A board is never let into an oven once it has had all its oven passes.
5. A board is never let into a station before it has cooled, or ahead of a step that it still needs.
6. A result that the server has confirmed is never lost.
