// Which groups a review lists as likely duplicates.
import server/scenarios
import /src/main { expect_transcript }

with scenarios

test "a review suggests a pair until it's claimed or denied" {
  expect_transcript(`
    shelters n s e
    partition n / s / e
    n: register name="Ana Silva" born=1980-02-01
    => n: registered n-1
    s: register name="Anna Silva" born=1980 phone=555-0101
    => s: registered s-1
    e: register name="SÍLVA, Ana Maria"
    => e: registered e-1
    n: review
    => n: nothing to review
    heal
    settle
    n: review
    => n: maybe n-1 "Ana Silva" = s-1 "Anna Silva" (name, born)
    => n: maybe e-1 "SÍLVA, Ana Maria" = n-1 "Ana Silva" (name)
    => n: maybe e-1 "SÍLVA, Ana Maria" = s-1 "Anna Silva" (name)
    n: claim n-1 s-1
    => n: claim n-2 says n-1 = s-1
    n: review
    => n: maybe e-1 "SÍLVA, Ana Maria" = n-1 "Ana Silva" (name)
    n: deny e-1 s-1 her aunt
    => n: denial n-3 says e-1 != s-1
    settle
    e: review
    => e: nothing to review
    e: find n-1
    => e: group n-1, 2 registrations
    => e:   n-1: name "Ana Silva", born "1980-02-01"
    => e:   s-1: name "Anna Silva", born "1980", phone "555-0101"
    => e:   held together by:
    => e:     n-2: n-1 = s-1 (the only link)
    => e:   different people:
    => e:     n-3: e-1 != s-1 "her aunt" (kept apart)
    `)
}

test "a likely duplicate has two details that agree, or a name and no birth date" {
  expect_transcript(`
    shelters n
    n: register name="Bao Tran" born=1950-06-07
    => n: registered n-1
    n: register name="Bao Tran" born=1985-03-04 phone=555-0101
    => n: registered n-2
    n: register name="Bao Tran" born=04/03/1985 phone="555 0101"
    => n: registered n-3
    n: register name="Hoa Tran" born=2019-09-09 phone=555-0101
    => n: registered n-4
    n: register born=2019/09/09 phone=(555)0101 note="won't speak"
    => n: registered n-5
    n: register name="Dara Walsh" born=unknown phone=none
    => n: registered n-6
    n: register name="Emre Novak" born=unknown phone=none
    => n: registered n-7
    n: register name="Emre Novak" born=1971 phone=555-0177
    => n: registered n-8
    n: register name="Emre Novak" born=1971-12-30 phone=5550177
    => n: registered n-9
    n: review
    => n: maybe n-8 "Emre Novak" = n-9 "Emre Novak" (name, born, phone)
    => n: maybe n-2 "Bao Tran" = n-3 "Bao Tran" (name, phone)
    => n: maybe n-4 "Hoa Tran" = n-5 (no name) (born, phone)
    => n: maybe n-7 "Emre Novak" = n-8 "Emre Novak" (name)
    => n: maybe n-7 "Emre Novak" = n-9 "Emre Novak" (name)
    `)
}

test "names agree in any order and with one misspelling, but a one-word name only with itself" {
  expect_transcript(`
    shelters n
    n: register name="Jon O'Neil"
    => n: registered n-1
    n: register name="ONEIL John"
    => n: registered n-2
    n: register name="John O'Neal"
    => n: registered n-3
    n: register name="Li Wei"
    => n: registered n-4
    n: register name="Lu Wei"
    => n: registered n-5
    n: register name=Maria
    => n: registered n-6
    n: register name=María
    => n: registered n-7
    n: register name=Mario
    => n: registered n-8
    n: register name="Maria Costa"
    => n: registered n-9
    n: register name="Maria Maria"
    => n: registered n-10
    n: register name=?
    => n: registered n-11
    n: register name=?
    => n: registered n-12
    n: review
    => n: maybe n-1 "Jon O'Neil" = n-2 "ONEIL John" (name)
    => n: maybe n-2 "ONEIL John" = n-3 "John O'Neal" (name)
    => n: maybe n-6 "Maria" = n-7 "María" (name)
    `)
}

test "a birth date agrees with a longer one only by whole parts that include a year" {
  expect_transcript(`
    shelters n
    n: register name="Ana Silva" born=1980
    => n: registered n-1
    n: register name="Ana Silva" born=01/02/1980
    => n: registered n-2
    n: register name="Bao Tran" born=1971-05
    => n: registered n-3
    n: register name="Bao Tran" born=1971/05/06
    => n: registered n-4
    n: register name="Dara Walsh" born=4MAY1990
    => n: registered n-5
    n: register name="Dara Walsh" born="May 1990"
    => n: registered n-6
    n: register name="Dara Walsh" born="June 1990"
    => n: registered n-7
    n: register name="Emre Novak" born=8
    => n: registered n-8
    n: register name="Emre Novak" born=8
    => n: registered n-9
    n: register name="Hana Haddad" born=05-06
    => n: registered n-10
    n: register name="Hana Haddad" born=1971-05-06
    => n: registered n-11
    n: register name="Goran Petrov" born=1960-07
    => n: registered n-12
    n: register name="Goran Petrov" born=1960-03-07
    => n: registered n-13
    n: review
    => n: maybe n-1 "Ana Silva" = n-2 "Ana Silva" (name, born)
    => n: maybe n-3 "Bao Tran" = n-4 "Bao Tran" (name, born)
    => n: maybe n-5 "Dara Walsh" = n-6 "Dara Walsh" (name, born)
    => n: maybe n-8 "Emre Novak" = n-9 "Emre Novak" (name, born)
    `)
}

test "a review compares all that a group shows now, even in conflict" {
  expect_transcript(`
    shelters n s
    n: register name="Goran Novak"
    => n: registered n-1
    n: register born=1960 phone=555-0100
    => n: registered n-2
    n: register name="Goran Novak" born=1999
    => n: registered n-3
    n: review
    => n: maybe n-1 "Goran Novak" = n-3 "Goran Novak" (name)
    n: claim n-1 n-2
    => n: claim n-4 says n-1 = n-2
    n: review
    => n: nothing to review
    settle
    partition n / s
    n: correct n-3 born=1990
    => n: n-5 corrects the born of n-3
    s: correct n-3 born=1960
    => s: s-1 corrects the born of n-3
    heal
    settle
    s: review
    => s: maybe n-1 "Goran Novak" = n-3 "Goran Novak" (name, born)
    s: correct n-3 born=1990
    => s: s-2 corrects the born of n-3
    s: review
    => s: nothing to review
    s: correct n-3 born=
    => s: s-3 corrects the born of n-3
    s: review
    => s: maybe n-1 "Goran Novak" = n-3 "Goran Novak" (name)
    `)
}

test "a review names a group by its first registration that has arrived" {
  expect_transcript(`
    shelters a n s
    partition a n / s
    a: register name="Hana Haddad" born=1990
    => a: registered a-1
    a: register name="Hana Haddad" born=1961
    => a: registered a-2
    settle
    partition a / n s
    wait 1
    n: register name="Hana Hadad"
    => n: registered n-1
    n: claim a-1 n-1
    => n: claim n-2 says a-1 = n-1
    n: deny a-2 a-1
    => n: denial n-3 says a-2 != a-1
    wait 1
    s: register name="Hana Haddad"
    => s: registered s-1
    s: review
    => s: maybe n-1 "Hana Hadad" = s-1 "Hana Haddad" (name)
    s: find a-2
    => s: group a-2, 1 registration
    => s:   a-2: not received yet
    => s:   different people:
    => s:     n-3: a-2 != a-1 (kept apart)
    crash s
    s: review
    => s: no answer: the shelter is down
    `)
}
