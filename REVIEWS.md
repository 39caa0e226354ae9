# Reviews
The five bugs below have been fixed. The owner has chosen to keep the gaps as limits, and has settled that an essential subscription can't be suspended by hand.

## 2027-01-09, after suspending by hand (43095cd)
Everything here was tried on the built broker, over real sockets, with default settings.

### Bugs, worst first
**1. A flood on a low subscription costs a simple script its essential message.** The script and the broker end up waiting for each other.

- *Input.* `valve` sends `SUB shutoff essential` and `SUB camera low`. It's the plainest kind of script, on a blocking socket with the system's default buffers. It reads a line, answers it, and reads the next:

      for line in sock.makefile("rb"):
          words = line.split(b" ", 4)
          if words[0] == b"MSG" and words[2] == b"camera":
              time.sleep(0.001)
              sock.sendall(b"REACT " + words[1] + b" seen " + words[4])

  Nobody subscribes to `seen`. A camera publishes 3,000 payloads of 4,000 bytes on `camera`, waiting for each `OK`. Then the saver sends `PUB shutoff now`, and gets `OK 1`.
- *Right answer.* The valve gets the frames that were counted, `DROPPED camera` if it was trimmed, and then the shutoff. That's rule 8 in NOTES.md. The script takes about 1,000 lines a second, and only stops reading while the broker won't take its answer. With its writes moved to a second thread, it has the shutoff in under 3 seconds.
- *What happened.* After about 1,000 frames, everything stood still for a minute, with about 4 MB of the script's answers unread. Then the owner got `SLOW valve disconnected`, and the connection was reset. The shutoff never arrived, and the next one got `OK 0`.
- *Also seen* with 1,500 frames, where the valve wasn't even trimmed, and with 60,000 payloads and answers of 100 bytes. With an 8 KB send buffer, as on a small device, 200-byte answers to the frames were enough. It didn't happen with 1,000 frames and default buffers, with 10-byte answers, or with no sleep.

**2. An all-essential loop can run forever without the owner being shown it.** This is minor, since nothing could be cut, and the owner is shown other loops with the same subscriptions.

- *Input.* `a`, `b` and `c` each send `SUB t/NAME essential`, with their own name. A sensor sends `PUB t/a go`. `a` answers three times, with `t/b ab`, `t/c ac` and `t/b bc`. From then on, each client answers a payload with the same, on the topic of the other client that it names. All answers are by REACT, in the order of the ids. So one chain goes round three loops: a and b, a and c, and b and c.
- *Right answer.* Three `LOOP … uncut` reports. Rule 5 and README.md say that the owner is told of such a loop once for each chain that goes round it.
- *What happened.* Only the first two were reported, and `LOOPS` gave `OK 2`. The loop of b and c was still going after 499 messages.

### Gaps for the owner to decide
README.md or NOTES.md names or implies each of these, so they aren't counted as bugs.

1. **A script can undo your `SUSPEND`.** In the ticket's fight, soil sent `SUB sprinklers/state essential`, and the fight ran again. You get `OVERRIDDEN`, but `RANK soil * low` doesn't help, and `SUSPEND` gets `ERR essential`. The ticket says that it gets nothing "even if its client … subscribes at another importance". This is the open question in NOTES.md. With `SUB sprinklers/state/# low` the fight also ran again, and you're told nothing.
2. **A suspension by hand can be in no list.** Once its client unsubscribes or disconnects, neither `SUBS` nor `LOOPS` shows it, so you have to remember its filter. It still holds one of the client's 100 places: a client with 99 subscriptions got `ERR too_many` for an essential one.
3. **Cuts can use up a script's places.** A script that made a new subscription for each reply, fighting an essential valve, got about 100 cuts, and you got 25,000 lines of reports. Then it was refused an essential subscription.
4. **A shutoff waits behind a flood.** After 3,000 camera frames, a valve that read 100 KB a second got its shutoff 47 seconds late. One that read a steady 2 KB a second was disconnected, and never got it.
5. **A fast-growing loop costs more than its one cut.** In a ring of 12 scripts that each answer twice, the one `low` subscription was suspended. But several `high` ones were also trimmed for answering late, and it took 2.9 million messages and about 40 seconds to end. A ring of 8 ended with just the cut.
6. **A guess can suspend a bystander.** An essential valve asked a `low` script once, and then went round three `high` scripts in the order 1, 2, 3, 1, 3, 2. The `low` script was suspended first, which stopped nothing.
7. **Some loops are never found:** a ring of 257 subscriptions, and a fight through a device that answers with `PUB`. A ring of 256 was cut.

### Tried, with nothing wrong
- `SUSPEND` and `RESUME` with ranks, odd names and the owner's own subscription, and `SUSPEND` in a flood of 1.2 million messages from four senders.
- Lines of 4,095 to 4,097 bytes, CRLF, half a line, a half-closed connection, odd filters and ids, and a `STEP` whose 80th byte is inside a character.
- A goodbye or a shutdown with megabytes waiting, 300 wrong tokens, 800 silent connections, and a repeated token in TOKENS.
- A rules file that's empty, cut short, doubled, misspelled or a link out of its folder (each is refused), two brokers on one folder, and 40 kills and shutdowns while saving.
- Multiplying rings of 4, 5 and 8 scripts, and 50 chains round an essential loop, where memory stayed level.

One oddity is too far-fetched to count. If the `--data` folder is deleted and made again under a running broker, a second broker can start on it, and they save over each other.

## 2027-01-09, a second look at the same code (a8cd869)
This looked where the review above didn't: at clients that talk while they're behind, at long runs, and at loops that are slow. It was all tried on the built broker, over real sockets, with default settings and buffers. The two bugs above weren't tried again.

### Bugs, worst first
**1. A slow client that's still talking loses what was waiting before its `BYE`, even a shutoff.**

- *Input.* `valve` sends `SUB camera low` and `SUB shutoff essential`. A camera publishes 150 payloads of 4,000 bytes on `camera`, and the saver's `PUB shutoff now` gets `OK 1`. The valve then sends one line that isn't UTF-8: `PUB temp 21°C`, in Latin-1. From then on it reads a steady 20 KB a second, and sends `PING` every 5 seconds.
- *Right answer.* All 150 frames, the shutoff, and `BYE malformed`. NOTES.md says "Before any `BYE` but `replaced` or `busy`, a client is sent all that was waiting for it", and sets a time on that only in a shutdown. Without the `PING`s, the valve does get it all.
- *What happened.* The connection broke after 126 frames. Neither the shutoff nor the `BYE` came, and the owner was told nothing.
- *Also seen* with `BYE slow`, where the client sends nothing wrong. It has just `SUB camera low`, 1,500 frames are published, and it reads 20 KB a second and answers each with `REACT id seen`. Of 1,136 frames that were counted, it got 1,096, and then a reset with no `BYE`. At 30 KB a second it lost 16, and at 50 none.

**2. A script that's a few seconds behind in reading gets one command run every few seconds, so its shutoffs are minutes late.**

- *Input.* `valve` sends `SUB zone/+ essential`, and reads at once. `saver` sends `SUB camera low`, and reads 50 frames a second, with another thread for its writes. A camera publishes 500 payloads of 4,000 bytes at once, and then a steady 50 a second. So the saver stays about 10 seconds and 2 MB behind, which is within its limit. Two seconds in, it sends 20 lines in one write, `PUB zone/0 off` to `PUB zone/19 off`.
- *Right answer.* The valve has all 20 within seconds. It isn't behind, and the saver is never more than 10 seconds behind. If the camera stops after the 500, all 20 arrive after 6 seconds.
- *What happened.* They came one at a time, about 9 seconds apart, and the last after 171 seconds. There was no `SLOW` line or any other warning. With 45 frames a second, so that the saver was catching up, the last took 73 seconds.
- *Also seen* with a single shutoff, from a saver that answers each frame with `REACT id seen`. After 500 frames at once and then 47.5 a second, a shutoff that it sent 20 seconds in came 136 seconds later.

**3. A script that caught up long ago is trimmed for one slow timer.**

- *Input.* `timer` sends `SUB tick normal` and `SUB rain normal`. A sensor sends `PUB rain heavy`, which the timer will answer much later, and then 10,100 of `PUB tick`. The timer reads those and answers them all, in order, with `REACT id log`, and 99 are `untraced`. It has now caught up. Two million ids go to another client, and the timer answers each of 200 more ticks among them at once. Then it answers the rain.
- *Right answer.* `OK 0 untraced`, and nothing more. README.md trims a script that "*stays* far behind for two million ids", with at least 50 answers outstanding, and says that "a slow timer, with just a few answers outstanding, loses nothing". This one had one outstanding for all of those ids. With 10,040 ticks in place of 10,100, it loses nothing.
- *What happened.* The timer also got `DROPPED tick` and `DROPPED rain`, and the owner got `SLOW timer trimmed`. The next `PUB rain` got `OK 0`.

### Gaps for the owner to decide
README.md or NOTES.md names or implies each of these, so they aren't counted as bugs.

1. **A slow fight can go on unseen if one script is busy.** In the sprinkler fight, soil also had `SUB garden/# low`, and waited for 11,000 readings before each `on`. The valve was switched 104 times before the cut, in place of 10. When soil also answered each reading with an average that it overheard, there was still no cut after 120, and you were told nothing. README.md says that such a loop can't be traced, but rule 5 makes no exception for it.
2. **A loop on the valve's own topic can disconnect the valve, though the loop is cut.** Five scripts echoed `sprinklers/set` with 4,000-byte payloads, and all five were suspended within a second. By then an essential valve that read 1 MB a second was 8 MiB behind. You got `SLOW valve disconnected`, and the next shutoff got `OK 0`. The same happened with 50 scripts and 100 bytes, and with 80 scripts and 2 bytes.
3. **You aren't told when a valve loses its shutoff for any reason but slowness.** An empty line, or one byte that isn't UTF-8, ends its connection. Any client can bring that about for a valve that reports each payload back, by sending it a `PUB` of 4,096 bytes, since the answer is then too long.
4. **A valve that signs in again loses a shutoff that got `OK 1`.** It was waiting behind 300 camera frames, and came on neither connection. The saver and you were told nothing.
5. **One late report can cut a long fade.** A fade and its lamp had `ALLOW … 300 200`, for 255 steps. The lamp answered each level with a state and a power reading. The fade heard both, and answered just the state, and ran to its end. But when the power reading for level 210 came after the fade had answered that state, the fade was suspended as multiplying.
6. **Long chains keep their memory after they've ended.** Each chain of 255 steps, by one script with an allowance, left about 70 KB in use. It leveled off at 725 MB after 10,000 of them, which a small hub may not have.
7. **Over 10,000 chains round an essential loop fill your screen and the log.** With 5,000 you got 5,000 reports. With 10,500 you got 32,000 in 24 seconds, and they kept coming. With 30,000, the valve was also trimmed of a subscription that had no part in the loop.

### Tried, with nothing wrong
- Bursts of 3,000 large messages from up to eight senders, or to up to 100 subscriptions, for a client that reads fast. It was never taken for slow.
- A trimmed valve that read 20 KB a second for nearly four minutes, and had sent half a line before the flood. It got its shutoff.
- About 35,000 `SUSPEND`, `RESUME`, `RANK` and `CLEAR` commands with `--data`, while six senders kept signing in again and published 690,000 messages. An essential subscription got each once and in order, nothing came between a `SUSPENDED` and its `RESUMED`, and the rules outlasted a kill.
- `--data` as a relative path, a link, a dangling link and a name with odd characters, with a linked rules file, and with a limit on file size that refused a save.
- Filters with a misplaced `#` or `+`, and the extremes of `--repeats` and of a cause's id.
