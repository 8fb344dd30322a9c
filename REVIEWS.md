# Reviews

## 2027-01-07, at c3b9cfd

**No bug was found.** All of this was tried on the built server.

- Talk: every Unicode code point, broken UTF-8, each line ending, the limit on a line, a line split
  in the middle of a letter, text that looks like news or HTTP, a stranger, a half-closed connection,
  `quit`, a takeover, and slow typing while others talk.
- Floods of talk from one to four speakers at once, to fast, slow and paused readers, for up to 170 s.
  Nobody was disconnected, and a fast reader got all of 80,000 lines.
- 3,495 games of computer ferrets against one to three people who took, stashed, pretended and raided
  at random. The scores and winners matched the socks listed, and no computer ferret was refused or
  caught with a sock. In 200 more games, gentle ones were never seen to sniff, lurk or raid another.
- 12,000 games at once, which took 350 MB.

### For the owner to decide
1. **Should talk have a speed limit?** This is the open question in NOTES.md, and a flood can cost
   more than talk. Ann sent 250-letter lines without a pause, and Bob read 2 KB a second. His turn
   began at 5 s and ran out at 125 s, but "your turn" reached him only at 158 s. At 10 KB a second,
   `look` took him 32 s. With a 4 KB receive buffer and his reading paused, what he typed wasn't
   carried out until he read again, 140 s later. A reader at 1 MB a second got 1,162 of 5,000 lines,
   and nobody was told.
2. **Should a join always be announced, now that there's talk?** Eve joined and quit Ann and Bob's
   waiting party 14 times, which used up its 30 notices for the minute. She then joined unannounced,
   and got `Ann says: secret`. Bob's connection closed, a stranger joined as Bob, and all that Ann got
   of it was `Bob says: it is me`.
3. **Should a long `say` end the connection?** 253 letters, or 127 Russian or 85 Chinese ones, get
   "That line is too long.", and the speaker is disconnected. Between games, that player leaves the
   party. The ticket keeps the limit, but neither `help` nor README.md warns of it.
4. **Should a long run of spaces be kept?** Bob typed `say hm`, 68 spaces and `Cy tucks the left red
   sock under the sofa.` It's sent as one line, but wrapped at 80 columns, its second row reads just
   like news, against the aim of rule 17. The ticket asks for inner spaces to be kept.
5. **Should these count as plain text?** Hebrew with a right-to-left mark (U+200F) gets "Say it in
   plain text.", as NOTES.md says. So do the private-use code points U+10FE80 to U+10FEFF, which
   neither it nor the ticket mentions.

### A gap in the checks
Nothing checks that `invite gentle` brings a ferret that plays gently, though today it does. In a
copy where every computer ferret was made sly as its game began, all 164 claims and 179 tests passed.
The scripts weren't run on that copy, but none looks at how a gentle ferret plays.

## 2027-01-07, second review, at fb5a5a3

**No bug was found.** The first review looked mostly at talk, so this one looked at the rest. All but
the last item was tried on the built server.

- Secrets and memory: 381 random games of three to five people, with rejoins and takeovers, against a
  separately written model. After each of 50,000 moves and 12,000 refusals, every player's news, map,
  `socks` and `stashes` agreed with it, and so did the scores.
- Clocks, in real time: one, two or all players cut off, a second cut-off, both clocks running out
  together, rejoining after `quit`, a game played alone, and slow typing. Each ran out on time.
- Seats: eight connections racing for one key, 100 times over, and a restart during a game. Forty
  clients sent 900,000 random commands to 12 parties, with 18,000 cut-offs. Nothing panicked, and no
  party's name stayed in use.
- Load: 500 connections playing computer ferrets flat out delayed another party's `look` by 0.3 s at
  most. When 9,000 turns ran out at once, all had ended within 5 s. With those players all cut off,
  just 1,000 games were kept, and none after the wait.
- Odd first lines, mistyped moves, and forms of `--listen`.
- Every move of the computer ferrets in 6,000 games, in a test that isn't committed. None paced to and
  fro, raided a stash in vain three times, or was caught with a sock. None ended a game with a pair
  that it had gathered split between its own stashes.

### For the owner to decide
1. **Should a player who is cut off as the game ends still get the scores?** Ann played her last turn,
   and her connection closed. The others finished the round. She rejoined within a second, got "That
   key doesn't fit any seat.", and was disconnected, with no word that the game had ended or who had
   won. Playing alone, she has nobody to ask. NOTES.md says that the seat is lost, but README.md and
   `help` promise the two minutes with no exception.
2. **Does "any line-by-line client" include these?** `join den ann` after a UTF-8 byte order mark
   (EF BB BF), or after telnet's option bytes (FF FB 1F), gets "That isn't a command.", and the
   connection closes. What was typed is right, so trying again can't help. A line that ends in CR
   alone or in CR NUL gets no answer. These were sent as bytes, and no such client was run.
3. **May a sly ferret finish a pretense after its watcher has gone?** NOTES.md says that it pretends
   "only when it sees someone watching", and also "with all that it carries". When its turn ends
   between two socks, it pretends with the second even if it now sees nobody watching. That was 511 of
   12,084 pretenses. It looks deliberate, so perhaps only the note needs a change.
