# Reviews

## 2027-01-09, after suspending by hand (43095cd)
Everything here was tried on the built broker, over real sockets, with default settings.

### Bugs, worst first
**1. A flood on a low subscription costs a simple script its essential message.** The script and the broker end up waiting for each other.

- *Input.* `valve` sends `SUB shutoff essential` and `SUB camera low`. It's the plainest kind of script, on a blocking socket with the system's default buffers. It reads a line, answers it, and reads the next:

      for line in sock.makefile("rb"):
          words = line.split(b" ", 4)
          if words[0] == b"MSG" and words[2] == b"camera":
              time.sleep(0.001)
              sock.sendall(b"REACT " + words[1] + b" seen " + words[4])

  Nobody subscribes to `seen`. A camera publishes 3,000 payloads of 4,000 bytes on `camera`, waiting for each `OK`. Then the saver sends `PUB shutoff now`, and gets `OK 1`.
- *Right answer.* The valve gets the frames that were counted, `DROPPED camera` if it was trimmed, and then the shutoff. That's rule 8 in NOTES.md. The script takes about 1,000 lines a second, and only stops reading while the broker won't take its answer. With its writes moved to a second thread, it has the shutoff in under 3 seconds.
- *What happened.* After about 1,000 frames, everything stood still for a minute, with about 4 MB of the script's answers unread. Then the owner got `SLOW valve disconnected`, and the connection was reset. The shutoff never arrived, and the next one got `OK 0`.
- *Also seen* with 1,500 frames, where the valve wasn't even trimmed, and with 60,000 payloads and answers of 100 bytes. With an 8 KB send buffer, as on a small device, 200-byte answers to the frames were enough. It didn't happen with 1,000 frames and default buffers, with 10-byte answers, or with no sleep.

**2. An all-essential loop can run forever without the owner being shown it.** This is minor, since nothing could be cut, and the owner is shown other loops with the same subscriptions.

- *Input.* `a`, `b` and `c` each send `SUB t/NAME essential`, with their own name. A sensor sends `PUB t/a go`. `a` answers three times, with `t/b ab`, `t/c ac` and `t/b bc`. From then on, each client answers a payload with the same, on the topic of the other client that it names. All answers are by REACT, in the order of the ids. So one chain goes round three loops: a and b, a and c, and b and c.
- *Right answer.* Three `LOOP … uncut` reports. Rule 5 and README.md say that the owner is told of such a loop once for each chain that goes round it.
- *What happened.* Only the first two were reported, and `LOOPS` gave `OK 2`. The loop of b and c was still going after 499 messages.

### Gaps for the owner to decide
README.md or NOTES.md names or implies each of these, so they aren't counted as bugs.

1. **A script can undo your `SUSPEND`.** In the ticket's fight, soil sent `SUB sprinklers/state essential`, and the fight ran again. You get `OVERRIDDEN`, but `RANK soil * low` doesn't help, and `SUSPEND` gets `ERR essential`. The ticket says that it gets nothing "even if its client … subscribes at another importance". This is the open question in NOTES.md. With `SUB sprinklers/state/# low` the fight also ran again, and you're told nothing.
2. **A suspension by hand can be in no list.** Once its client unsubscribes or disconnects, neither `SUBS` nor `LOOPS` shows it, so you have to remember its filter. It still holds one of the client's 100 places: a client with 99 subscriptions got `ERR too_many` for an essential one.
3. **Cuts can use up a script's places.** A script that made a new subscription for each reply, fighting an essential valve, got about 100 cuts, and you got 25,000 lines of reports. Then it was refused an essential subscription.
4. **A shutoff waits behind a flood.** After 3,000 camera frames, a valve that read 100 KB a second got its shutoff 47 seconds late. One that read a steady 2 KB a second was disconnected, and never got it.
5. **A fast-growing loop costs more than its one cut.** In a ring of 12 scripts that each answer twice, the one `low` subscription was suspended. But several `high` ones were also trimmed for answering late, and it took 2.9 million messages and about 40 seconds to end. A ring of 8 ended with just the cut.
6. **A guess can suspend a bystander.** An essential valve asked a `low` script once, and then went round three `high` scripts in the order 1, 2, 3, 1, 3, 2. The `low` script was suspended first, which stopped nothing.
7. **Some loops are never found:** a ring of 257 subscriptions, and a fight through a device that answers with `PUB`. A ring of 256 was cut.

### Tried, with nothing wrong
- `SUSPEND` and `RESUME` with ranks, odd names and the owner's own subscription, and `SUSPEND` in a flood of 1.2 million messages from four senders.
- Lines of 4,095 to 4,097 bytes, CRLF, half a line, a half-closed connection, odd filters and ids, and a `STEP` whose 80th byte is inside a character.
- A goodbye or a shutdown with megabytes waiting, 300 wrong tokens, 800 silent connections, and a repeated token in TOKENS.
- A rules file that's empty, cut short, doubled, misspelled or a link out of its folder (each is refused), two brokers on one folder, and 40 kills and shutdowns while saving.
- Multiplying rings of 4, 5 and 8 scripts, and 50 chains round an essential loop, where memory stayed level.

One oddity is too far-fetched to count. If the `--data` folder is deleted and made again under a running broker, a second broker can start on it, and they save over each other.
