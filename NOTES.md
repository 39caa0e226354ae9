# Notes

## Rules that must always hold
1. My valve's shutoff, or any other subscription that either its client or I have made essential, is never suspended, even by hand.
2. Every loop that I'm shown really happened, in this run: each message in it was delivered, each prompted the next, and the last led back to the first.
3. A chain that stays within the allowance of each subscription that it comes back to is delivered untouched, to all that aren't suspended already. An allowance's repeats are in a row. Its spread is over all branches, and never stops a branch's first repeat. A chain that ends within its repeats, and in which no subscription's client answers on two branches, is never cut.
4. A fight that keeps going the same way round is cut at one link, the least important in the whole fight.
5. A loop is only found while its scripts answer messages that the broker remembers. Given that, one that has a link that may be cut never runs forever, if it has at most 256 steps and its scripts keep their subscriptions. One that's all essential keeps running, and I'm shown it if it has a hop that no uncut loop reported for that chain has had.
6. Everything else keeps flowing: a message reaches every matching subscription that isn't suspended, whatever other clients do. A client only loses a subscription by falling behind.
7. Nobody without a token gets in, and only I can see loops, rules or the list of subscriptions, suspend a subscription by hand, resume one or change a rule.
8. A flood on a client's other subscriptions never costs it an essential message, so long as it keeps reading.
9. A whole script is never suspended. A cut is one subscription.
10. With `--data`, a change of rules that I got `OK` for outlasts any restart.
11. Suspending one subscription by hand costs no other subscription a message.
12. A script that's behind in reading, but within its limit, can still send a shutoff at once.
13. No client can make the broker's memory grow without limit by sending and not reading.
14. A client that keeps reading 20 KB a second gets every message that was counted for it, whatever it sends, unless it signs in again or the broker stops. A very large receive buffer is a limit on this. Linux reports reading in steps of up to a sixteenth of that buffer, so past about 19 MB a step takes over a minute, and the client counts as reading nothing.

## Other rules
- An answer further along the same line counts as another branch, since it didn't lead to the present message. So a scene that answers twice, overhears 250 lamps and answers just one of the early lamps is cut as multiplying, unless I give it an allowance.
- A suspension never ends by itself, since that would start the fight again.
- A restart forgets every suspension, so a loop runs until it's cut again.
- A client has one connection. Signing in again closes the old one, and a new connection that says nothing for 10 seconds is closed. If the old one is still behind at the next sign-in, it's reset without its `BYE`, to keep rule 13.
- Before any `BYE` but `replaced` or `busy`, a client is sent all that was waiting for it. In a shutdown, it has about 5 seconds to read that.
- A client that closes its sending side, or leaves a line unfinished for a minute, is sent all that was waiting too, and no `BYE`.
- A client's subscriptions end as soon as its bad line arrives, however much it has yet to read.
- Subscriptions end with their connection, so a client subscribes again after it reconnects.
- A suspension belongs to a client's name and filter, and outlasts UNSUB and reconnecting. It's overridden while that filter is subscribed and counts as essential, and holds again after that, until the owner resumes it. So the owner gets `OVERRIDDEN` again when such a client reconnects and subscribes.
- Ranking a suspended filter as essential overrides nothing while nobody is subscribed to it. Its client gets no `RESUMED`, and when it next subscribes it gets `OK` and I get `OVERRIDDEN`.
- `SUSPEND` of a filter that's suspended but no longer subscribed gets `ERR no_such_subscription`. `RESUME client filter` also ends a suspension that's overridden.
- Messages that were already waiting for a client when I suspend it are still sent, ahead of its `SUSPENDED`.
- A cycle that passes through a subscription that I've suspended gets no cut and no report, as if a loop had suspended it.
- A suspended script may still listen by another filter.
- A cut can go to a filter that its script won't use again: when all else in the loop is essential, when the script uses each for two rounds, or when it's slow to end them. Such cuts can fill that script's 100 places, after which it's refused even an essential subscription.
- A client may have 100 subscriptions, counting suspended ones. SUB with a filter that it already has changes the importance.
- A subscription counts at its present importance. If it has ended since the cycle passed through it, it counts at what its client had asked for then, under my present rules, and can still be suspended. An old cut on one that I've ranked essential doesn't keep its cycle from getting another.
- Of equally unimportant subscriptions, the first in the cycle is suspended.
- Two cycles that share a more important subscription get a cut each, if each goes round without the other.
- Going the same way means passing through the same subscriptions in the same order, whatever the payloads are.
- If a script runs out of repeats on a message that reaches it out of turn, the cycle is the round that ended at its last turn.
- Resuming doesn't give an old chain new repeats, so one that's still going is cut again.
- A client can name any of its last 10,000 messages as a cause, even after it reconnects. Repeats and one chain in 61 are remembered for longer, so that loops are found in a flood too.
- The reviews' gaps, in REVIEWS.md, stay as limits.
- Returns are counted toward `--spread` for each client's latest 10,000 pairs of a chain and a subscription, and an older pair starts again from 0. As many are remembered for answers on other branches. So are the latest 10,000 hops from each client in uncut loops, and a loop with an older one is reported again if it's still going.
- An answer on another branch can be missed if the chain got 256 steps past it without another answered return in between, or if it's given that late. Otherwise it counts however long the chain gets.
- A cycle of more than 256 steps isn't found, and nor is one in which a script answers with PUB in place of REACT.
- LOOPS lists each loop whose suspension the owner hasn't ended, and the latest 100 uncut ones, so 100 chains round one uncut loop push any other off it. Each loop is also logged, without payloads.
- A STEP shows the first 80 bytes of its payload.
- A payload can't have control characters, or Unicode's line and paragraph separators.
- A client that's trimmed or disconnected is first sent every copy of the message that took it over the limit. No more of a disconnected one's commands are run.
- `SLOW client disconnected` is sent as soon as the client goes over its limit, or has read nothing for a minute.
- Reading is seen as TCP reports it, in steps of up to about 360 KB with the usual buffers. A client that takes over a minute to read one such step counts as reading nothing.
- A script is trimmed for answering late even if it's in no loop. The answer that it's trimmed at, and all that follow, are still delivered, and the count starts again.
- A trim also drops suspended subscriptions, whose suspensions stay. A SUB that isn't essential is dropped at once if its client is still 4 MiB behind.
- If my change of rank takes `essential` from a client that's 4 MiB behind, it's trimmed or disconnected at once, after any `SUSPENDED` lines.
- However long the reply to RULES or SUBS is, it doesn't count toward my falling behind.
- The `OK` and the `SUSPENDED` that my `SUSPEND` sends don't count toward anyone's falling behind, since they could then cost a client its other subscriptions.
- Once 4 MiB of those lists and `OK`s is waiting for me, the next command that only I may give waits until I've read up to them, and so does all that I send after it.
- My next command waits while a change of mine is saved, and nobody else's does.
- A change that I got no reply to, as in a crash or when I sign in again, may or may not have been made.
- The broker exits with 1 if another broker is using its `--data` folder.
- Any client may publish or subscribe to any topic.
- The broker exits with 2 if TOKENS has no `owner`, or has a name that couldn't be a level of a topic.
