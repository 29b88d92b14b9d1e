# Reviews

## 2027-01-06, at 4adf899

**No bug found.** I read the code, and tried these on the built program:
- 3,000 random scripts against a separate model of the rules: registrations, corrections, claims,
  denials, retractions, lookups, reviews and accepts, at three shelters, with partitions, a faulty
  network and torn saves. All 491,000 lines of answers matched.
- 100 drills of 1 to 9 shelters. Each ended in agreement, and replayed exactly.
- 84,000 odd Unicode values, as names and as phones. Each found itself. Also names and digits in many
  scripts, a byte order mark, CRLF, a NUL, blank values, and huge ids and delays.
- `review` and `accept` on 30,000 registrations, with very common names, numbered names, or 10,000
  denials. Each took under 2 seconds.

### For the owner to decide
These follow the rules as written, but could hurt someone. I saw each one. The worst is first.

1. **`accept` can join someone to the wrong twin** (the open question in NOTES.md). Register Maria
   Silva (n-1) and Mario Silva (n-2) with one birth date and phone, register Mario again (n-3), and
   `deny n-1 n-2`. `accept` claims that n-3 is Maria, and refuses his exact match. The refusal doesn't
   name n-3, and `review` then says `nothing to review`. I'd leave both lines to staff.
2. **`accept` makes a retracted match again.** With no denial, it joins those twins. If staff retract
   that claim, the next `accept` joins them under a new id. Only a denial stops it.
3. **Placeholders count as sure matches.** `accept` makes one person of 1,000 registrations with
   `name=Unknown born=1900-01-01 phone=000`, by 499,500 claims that can only be retracted one by one.
   That took 52 seconds, or 117 if the shelter held one unrelated denial. With 300 it took 1 to 3.
4. **Different birth dates can agree.** 1/11/1980 agrees with 11/1/1980, and an age, `born=5`, with
   1985-03-04. So `accept` joined Jose Silva Jr, aged 5, to Jose Silva, who had the same phone.
5. **`accept n-1 n-2` accepts every pair,** with the ids as its reason, though it looks like a way to
   accept just one.
6. **Some ways to write a name hide it.** `find Said` finds Sa'id but not Saʿid, and a review doesn't
   pair Saʿid Ismaʿil with Sa'id Isma'il, or `Silva,Ana` with Ana Silva, born in the same year.
   `find カトウ` misses the half-width ｶﾄｳ.

## 2027-01-07, at 04b1001

**Two bugs found.** Neither loses data or joins the wrong people. I read the code, and tried on the
built program what the last review hadn't:
- 400 random scripts of 4 to 12 shelters, with up to 100% loss, repeats and random crashes, and delays
  of up to 300 ticks. Every confirmed registration, claim, denial and retraction reached every shelter,
  no id was given twice, and all ended with the same lookups and review.
- Typing at a terminal, with mistakes. A script through a link, piped from a drill, or fed its own
  answers. A full disk, negative seeds, and a line of 70 MB.
- 30,000 registrations among 100 shelters (12 seconds), and drills of up to 1,000 shelters (66).
- 5,000 pairs of letters that differ only in case or accents, and 70 pairs of names, dates and phones.
- Undoing a mistaken `accept`.

### Bugs, worst first

1. **Undoing an `accept` of half a second takes minutes.** This joins 200 people who were registered
   with placeholders, and then retracts its 19,900 claims, which is the only way to part them:

       awk 'BEGIN { print "shelters n"
         for (i = 0; i < 200; i++) print "n: register name=Unknown born=1900-01-01 phone=000"
         print "n: accept"
         for (i = 201; i <= 20100; i++) print "n: retract n-" i }' | tmp/main run

   It should take seconds: that's only 40,000 changes, and README.md, which lists the slow cases, has
   none for `retract`. The answers were right, but it took 123 seconds, or 200 with the newest claim
   first. Without the retractions it took 0.5. With 300 people, I stopped it after 9 minutes, when it
   had retracted 28,000 of the 44,850 claims.
2. **For some letters, a search and a review don't ignore case.** README.md says that they do, so each
   of these should find its registration. Each answered `nobody matches`.
   - Armenian: `register name=Արևիկ`, then `find ԱՐԵՒԻԿ`, which is that name in Unicode's upper case.
   - Cherokee: `register name=Ꮳꮅ`, then `find ᏣᎵ` or `find ꮳꮅ`.
   - Latin alpha: `register name=Ɑli`, then `find ɑli`.

   With Արևիկ and ԱՐԵՒԻԿ, and Ꮳꮅ and ᏣᎵ, all born in 1980, `review` should list two pairs. It said
   `nothing to review`. Searches also tell case apart in Osage, Coptic and some other rare or historic
   letters, such as Ꞌ and Ɪ. The everyday Latin, Greek and Cyrillic letters are fine.

### For the owner to decide
These follow the rules as written, but could hurt someone. I saw each one. The worst is first.

1. **A search that's typed slightly wrong says that the person isn't there.** With Ana Silva, born in
   1980, registered with the phone 555-0199, `find name=Ana born=1980`, `find Phone=555-0199` and
   `find phone = 555-0199` all answer `nobody matches`. Each is taken as a search for a name. The first
   is just how `register` is typed. I'd refuse them, or search as they mean.
2. **A year can agree with another date's day and month.** `accept` joined Jose Costa, born 20/10/1975,
   to Jose Costa, born 2010, who had the same phone, as a father and son would. It's the last review's
   fourth case, but with two ordinary, correct dates.
3. **Some Japanese input hides a person.** `find phone=090-1234` misses ０９０ー１２３４, whose dash is the
   long-vowel mark. `find 葛城` misses that name if it has an invisible variation selector (U+E0100). And
   `register name=Bo　born=1980`, with a full-width space, saves it all as the name, with no birth date.
4. **A phone with a remark or a second number agrees with neither.** `555-0111 (sister)` doesn't agree
   with `555-0111`, nor `555-0199 / 555-0102` with `555-0199`. README.md's list of what a review
   misses doesn't have this.
5. **Two shelters that are cut off from many others catch up very slowly.** With 30,000 registrations
   and 70% loss, two shelters settle in 2,200 ticks. If 98 more are on the other side of a partition,
   they need 288,000, so a plain `settle` gives up.
