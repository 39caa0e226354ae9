# Notes
These are the owner's rules, in the owner's words. README.md explains *cut*, *suspended* and the other terms.

## Rules that must always hold
1. My valve's shutoff, or any other subscription that either its client or I have made essential, is never suspended, even by hand.
2. Every loop that I'm shown really happened, in this run: each message in it was delivered, each prompted the next, and the last led back to the first.
3. A chain that stays within the allowance of each subscription that it comes back to is delivered untouched, to all that aren't suspended already. An allowance's repeats are in a row. Its spread is over all branches, and never stops a branch's first repeat. A chain that ends within its repeats, and in which no subscription's client answers on two branches, is never cut.
4. A fight that keeps going the same way round is cut at one link, the least important in the whole fight.
5. A loop is only found while its scripts answer messages that the broker remembers. Given that, one that has a link that may be cut never runs forever, if it has at most 256 steps and its scripts keep their subscriptions. One that's all essential keeps running, and I'm shown it if it has a hop that no uncut loop reported for that chain has had.
6. Everything else keeps flowing: a message reaches every matching subscription that isn't suspended, whatever other clients do. A client only loses a subscription by falling behind.
7. Nobody without a token gets in, and only I can see loops, rules or the list of subscriptions, make a cut by hand, end a cut or change a rule.
8. A flood on a client's other subscriptions never costs it an essential message, so long as it keeps reading.
9. A whole script is never suspended. A cut is on one subscription.
10. With `--data`, a change of rules that I got `OK` for outlasts any restart.
11. A cut by hand costs no other subscription a message.
12. A script that's behind in reading, but within its limit, can still send a shutoff at once.
13. No client can make the broker's memory grow without limit by sending and not reading.
14. A client that keeps reading 20 KB a second gets every message that was counted for it, whatever it sends, unless it signs in again or the broker stops. **A very large receive buffer is a limit on this.** Linux reports reading in steps of up to a sixteenth of that buffer, or about 360 KB with the usual ones, and a client that takes over a minute to read one step counts as reading nothing. At 20 KB a second, that happens past about 19 MB.

## Other rules

### Connections
- A client has one connection, and signing in again closes the old one. If that one is still behind at the next sign-in, it's reset without its `BYE`, to keep rule 13.
- In a shutdown, a client is sent all that was waiting before its `BYE`, and has about 5 seconds to read it. That isn't promised before `BYE busy`.
- A client that closes its sending side, or leaves a line unfinished for a minute, is sent all that was waiting, and no `BYE`.
- A client's subscriptions end as soon as its bad line arrives, however much it has yet to read.

### Subscriptions and messages
- A client may have 100 subscriptions, counting each cut whose filter it has left. `SUB` with a filter that it already has changes the importance.
- A payload can't have control characters, or Unicode's line and paragraph separators.

### Choosing a cut
- A subscription counts at its present importance. If it has ended since the cycle passed through it, it counts at what its client had asked for then, under my present rules, and can still be cut.
- Of equally unimportant subscriptions, the first in the cycle is cut.
- A cycle that passes through a suspended subscription gets no cut and no report, even if I made that one's cut by hand. An old cut on one that I've ranked essential doesn't keep its cycle from getting another.
- Two cycles that share a more important subscription get a cut each, if each goes round without the other.
- Going the same way means passing through the same subscriptions in the same order, whatever the payloads are.
- If a script runs out of repeats on a message that reaches it out of turn, the cycle is the round that ended at its last turn.

### Once there's a cut
- Messages that were already waiting for a client are still sent, ahead of its `SUSPENDED`.
- A cut is only overridden while its filter is subscribed. So ranking a filter as essential sends no `RESUMED` while nobody is subscribed to it. When its client subscribes, it gets `OK` and I get `OVERRIDDEN`, and that happens again each time that it reconnects and subscribes as essential or under that rank.
- `SUSPEND` of a filter that has a cut but is no longer subscribed gets `ERR no_such_subscription`. `RESUME client filter` also ends a cut that's overridden.
- Resuming doesn't give an old chain new repeats, so one that's still going is cut again.

### What I'm shown
- `LOOPS` lists each loop whose cut I haven't ended, and the latest 100 uncut ones, so 100 chains round one uncut loop push any other uncut one off it.
- A `STEP` shows the first 80 bytes of its payload. Each loop is also logged, without payloads.

### What the broker remembers
- A client can name any of its last 10,000 messages as a cause, even after it reconnects. Repeats and one chain in 61 are remembered for longer, so that loops are found in a flood too.
- Returns are counted toward `--spread` for each client's latest 10,000 pairs of a chain and a subscription, and an older pair starts again from 0. As many are remembered for answers on other branches.
- An answer on another branch can be missed if the chain got 256 steps past it without another answered return in between, or if it's given that late. Otherwise it counts however long the chain gets.

### Falling behind
- A client that's trimmed or disconnected is first sent every copy of the message that took it over the limit. No more of a disconnected one's commands are run.
- `SLOW client disconnected` is sent as soon as the client goes over its limit, or has read nothing for a minute.
- A trim also drops suspended subscriptions, whose cuts stay.
- A client that's still 4 MiB behind is trimmed or disconnected at once if it makes a subscription that isn't essential, or if my change of rank takes `essential` from one. That comes after any `SUSPENDED` lines.
- A script is trimmed for answering late even if it's in no loop. The answer that it's trimmed at, and all that follow, are still delivered, and the count starts again.
- The replies to `RULES` and `SUBS`, and the `OK` and the `SUSPENDED` that my `SUSPEND` sends, don't count toward anyone's falling behind. Once 4 MiB of them is waiting for me, the next command that only I may give waits until I've read up to them, and so does all that I send after it.

### Starting and saving
- The broker exits with 2 if TOKENS has no `owner`, or has a name that couldn't be a level of a topic. It exits with 1 if another broker is using its `--data` folder.
- A change of rules that I got no reply to, as in a crash or when I sign in again, may or may not have been made.
