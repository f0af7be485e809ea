# Notes

## Open questions about the spec
- **What is the answering target?** We take it to be a share of *all* calls answered within some
  seconds, in every half hour. A caller who gives up counts as a miss, however soon they do.
- **Which model of callers who give up?** Erlang A: calls come at random, talk time and patience
  are exponential, nobody rings back, and each half hour is in its own steady state.
- **What if a break takes only part of a half hour?** The agent doesn't count for any of it.
- **What if the permitted shifts can't cover the need?** The roster aims for the fewest missing
  agent half hours, and then for the fewest rostered hours. It doesn't promise the best there is.

## Rules that must always hold
1. The agents that I'm told I need meet my target, and one fewer wouldn't.
2. An agent who is on a break, or off shift, is never counted as cover.
3. Every half hour that the roster leaves short is listed, and no other is.
4. The roster has only shifts that I permit, each with all its breaks, and no more than I allow.
5. The predicted waits are the model's, for the agents who are really on the phones.
6. A mistake in my files is refused and pointed out, and never turned into a plan.
