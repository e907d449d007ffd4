# Reviews

## 2027-01-07, at 44aa9c4
Three bugs, all in `apply` with several updates, when the season ends on an earlier week's file.

### What was tried
All with the built program. Only the first of these found a bug.
- Every season of up to seven changes among five files (976), from each of its files, in shuffled
  order. Those of up to five changes again with each spare copy, and with each earlier week missing.
- 300 random seasons of six weeks, with both kinds of update and both formats, on texts with vowel
  marks, direction marks, numbers, NULs and broken UTF-8. Texts, counts and sizes were compared.
- 200,000 pairs, a million empty ones, 500,000 alike, 150,000 different words a side, and words of
  1 MB. No command took over 15 s.
- An update cut or changed at every byte, files of the wrong kind, and 300 forged packed files.
- Odd and long names, pipes, links from the output to an input, and output that can't be written.

### Bugs
In an empty folder beside demo/, with `pairpack` on the PATH, this sets up each case. `season` writes
week 0's file as 0.ppk, and each later week's update and file as u1 and 1.ppk, u2 and 2.ppk, and so on.

    sh ../demo/cabin.sh 5000 > X
    sh ../demo/cabin.sh 5100 > A
    { cat A; printf 'Dates\tتمر\n'; } > B
    { cat A; printf 'Tea\tشاي\n'; } > C
    season() {
      rm -f u? ?.ppk; pairpack pack $1 -o 0.ppk; shift; n=0
      for text; do
        pairpack diff $n.ppk $text -o u$((n+1))
        pairpack apply $n.ppk u$((n+1)) -o $((n+1)).ppk; n=$((n+1))
      done
    }

**1. A spare copy of the first week's update puts an old menu on board, with no warning.**

    season X A B A B; cp u1 spare
    pairpack apply 4.ppk u1 u2 u3 u4 spare -o out.ppk

- Right: exit 1 with "already", and write nothing. The aircraft has had every update, and the ticket
  says that a second copy does no harm. Without `spare`, it does refuse.
- Did: exit 0, and wrote week 3's menu, which has no dates. So it does from 0.ppk. 3.ppk, which is a
  week behind, is told that it "already has all of these updates". `./u1` does the same as `spare`.
- README.md's limits warn of copies of the weeks that go back and forth, and u1 isn't one of those.

**2. A complete stick that shows its last week is refused.**

    season X A B C B C A
    pairpack apply 0.ppk u1 u2 u3 u4 u5 u6 -o out.ppk

- Right: the bytes of 6.ppk, as one update at a time gives. These six chain in just one way, and don't
  chain at all if u5 is taken for a spare of u3. NOTES.md's rule gives A too, as the only file that more
  of them lead to than start from. It's neither of the two endings that NOTES.md says are refused.
- Did: exit 1, "the updates go in a circle, so it's unclear which are applied already", from every week.

**3. A second copy of an update stops the aircraft from catching up.**

    season X A B A; cp u2 spare
    pairpack apply 0.ppk u1 u2 u3 spare -o out.ppk

- Right: the bytes of 3.ppk, as without `spare`. The ticket says "A second copy of an update does no
  harm". NOTES.md asks the owner about this exception, and has no answer yet.
- Did: exit 1, with the message about a circle. So it does for `./u2`, which is the very same file.

### For the owner to decide
The first three, like the bugs, bear on NOTES.md's question of whether updates should have a week's
number. Nothing in the sticks of the first two shows that `apply`'s answer is wrong.
- **A missing week can go unnoticed, and bring back an old special.** After `season X A B A C A`, leave
  out u3. Both 4.ppk and the up-to-date 5.ppk get week 2's menu, with exit 0. No update is repeated, so
  README.md's limits don't cover this.
- **The limits that README.md does give also bring back an old menu, with exit 0.** After
  `season X A B A B`, 4.ppk goes back to week 3 if the stick has a spare of u3, or lacks u4.
- **A menu that rotates can't catch up.** `season A B A` and `season A B C A B C` are refused from every
  week, as README.md warns. The message has "already", the ticket's word for an aircraft that's up to
  date, so a crew or a script could take one that's behind for done.
- **An aircraft that has had every update isn't told "already" if the last week changed nothing.** After
  `season X A A`, 2.ppk is written again, as NOTES.md says. The file is right.

## 2027-01-07, again, at 161eab2
Two more bugs, both in `apply`, when the stick also has an update that covers two weeks, and the season
ends on an earlier week's file. No update is repeated or missing. The code is as it was for the review above.

### What was tried
All with the built program. Only the first of these found a bug.
- Every season of up to six changes among five files that has no repeated update and catches up
  correctly, with each two-week update added in turn (348 sticks). 39 then gave an old menu, and 105
  were refused as a circle. Neither happened where the season ended on a new file.
- The programs from before PPK2 and from before this ticket. Their files and updates went through 40
  seasons, and 1,400 runs of `apply` with one update had the same outcome as before the ticket.
- 6,681 real pairs, also doubled, swapped, joined into paragraphs and with CR LF. 200,000 made from
  them, shuffled by an update. 4,000 small odd inputs, to see that the model reads back.
- Numbers and names in 17 forms, on 200 to 100,000 lines, and lists of up to 40 prices in a pair.
- `apply` killed at 200 random moments, four at once with one output, and a file replaced during `get`.
  Closed streams, odd pair numbers, other encodings, and packing on one core.

### Bugs
Set up as for the review above. NOTES.md allows both sticks: an update "that covers two weeks can sit
beside the two weekly ones".

**4. A two-week update brings back a special that was taken off, with no warning.**

    season X A B C A; pairpack diff 1.ppk C -o both       # u2 and u3 in one
    pairpack apply 4.ppk u1 u2 u3 u4 both -o out.ppk

- Right: exit 1 with "already", and write nothing, as without `both`. The aircraft is up to date. One
  that's behind should get the bytes of 4.ppk, by the ticket and NOTES.md's rule 10.
- Did: exit 0, and wrote week 3's menu, which still has the tea. So it does from weeks 0, 1 and 2.
  3.ppk, which is a week behind, is told that it "already has all of these updates".
- This follows NOTES.md's rule for circles, so two of its rules conflict. `both` has the same bytes as
  the last update of `season X A B C A C`, so no answer is right for both seasons. NOTES.md's reason for
  refusing other such sticks is that "a guess could put an old menu on board".

**5. A two-week update stops every aircraft from catching up.**

    season X A B A; pairpack diff 0.ppk B -o both         # u1 and u2 in one
    pairpack apply 0.ppk u1 u2 u3 both -o out.ppk

- Right: the bytes of 3.ppk. `u1 u2 u3` gives those, and so does `both u3`. None of the ticket's
  refusals fits, and it's neither of the two endings that README.md warns of.
- Did: exit 1, "the updates go in a circle, so it's unclear which are applied already", from every week.
- This too follows the rule for circles. The stick could also be read as X to B to A to B, with u1 as
  its two-week update, so the owner may prefer the refusal to NOTES.md's promise.

### For the owner to decide
- **A two-week update locks out an aircraft that has just the first of those weeks,** even with no
  circle. After `season X A B C; pairpack diff 0.ppk B -o both`, 1.ppk with `u1 u2 u3 both` is told "an
  update is for a different packed file, or a week is missing". The ticket's second refusal does fit,
  but NOTES.md says that the update can sit there.
- **A failed command in a pipe can empty the menu, with exit 0.** An empty input counts as no pairs. So
  `cat missing.tsv | pairpack diff 1.ppk - -o u` makes an update that drops them all, and
  `pairpack unpack m.ppk | pairpack pack - -o m.ppk` replaces a damaged m.ppk with an empty one. Both
  reports do say "0 pairs".
- **Some spreadsheet exports are misread.** UTF-16LE that ends with a line break is refused for a missing
  tab, on a line after its last. Without the break it packs, and `get` gives pair 2 with a stray byte in
  front. Lines that end with CR alone make one pair. README.md doesn't say that the input has to be UTF-8.
- **Some numbers and names are still paid for twice.** On 2,000 lines, phone numbers save 47%, but 14%
  where only one text has a space, as in "4023 0000". Persian digits (۴۵) save 3%, and a name that's in
  capitals on only one side saves nothing. No ticket asks for these.
