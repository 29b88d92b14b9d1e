# Reviews

## 2027-01-06, at 4adf899

**No bug found.** I read the code, and tried these on the built program:
- 3,000 random scripts against a separate model of the rules: registrations, corrections, claims,
  denials, retractions, lookups, reviews and accepts, at three shelters, with partitions, a faulty
  network and torn saves. All 491,000 lines of answers matched.
- 100 drills of 1 to 9 shelters. Each ended in agreement, and replayed exactly.
- 84,000 odd Unicode values, as names and as phones. Each found itself. Also names and digits in many
  scripts, a byte order mark, CRLF, a NUL, blank values, and huge ids and delays.
- `review` and `accept` on 30,000 registrations, with very common names, numbered names, or 10,000
  denials. Each took under 2 seconds.

### For the owner to decide
These follow the rules as written, but could hurt someone. I saw each one. The worst is first.

1. **`accept` can join someone to the wrong twin** (the open question in NOTES.md). Register Maria
   Silva (n-1) and Mario Silva (n-2) with one birth date and phone, register Mario again (n-3), and
   `deny n-1 n-2`. `accept` claims that n-3 is Maria, and refuses his exact match. The refusal doesn't
   name n-3, and `review` then says `nothing to review`. I'd leave both lines to staff.
2. **`accept` makes a retracted match again.** With no denial, it joins those twins. If staff retract
   that claim, the next `accept` joins them under a new id. Only a denial stops it.
3. **Placeholders count as sure matches.** `accept` makes one person of 1,000 registrations with
   `name=Unknown born=1900-01-01 phone=000`, by 499,500 claims that can only be retracted one by one.
   That took 52 seconds, or 117 if the shelter held one unrelated denial. With 300 it took 1 to 3.
4. **Different birth dates can agree.** 1/11/1980 agrees with 11/1/1980, and an age, `born=5`, with
   1985-03-04. So `accept` joined Jose Silva Jr, aged 5, to Jose Silva, who had the same phone.
5. **`accept n-1 n-2` accepts every pair,** with the ids as its reason, though it looks like a way to
   accept just one.
6. **Some ways to write a name hide it.** `find Said` finds Sa'id but not Saʿid, and a review doesn't
   pair Saʿid Ismaʿil with Sa'id Isma'il, or `Silva,Ana` with Ana Silva, born in the same year.
   `find カトウ` misses the half-width ｶﾄｳ.
