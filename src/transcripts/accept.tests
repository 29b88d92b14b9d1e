// Which matches accept claims.
import server/scenarios
import /src/main { expect_transcript }

with scenarios

test "accept claims the pairs that agree in all three details, with its reason" {
  expect_transcript(`
    shelters n s
    n: register name="Ana Silva" born=1980-02-01 phone=555-0199
    => n: registered n-1
    n: register name="Bao Tran" born=1971-05-06 phone=555-0101
    => n: registered n-2
    n: register name="Omar Haddad" born=1990-03-04
    => n: registered n-3
    s: register name="Tran, Bao" born=1971 phone="555 0101"
    => s: registered s-1
    s: register name="Anna Silva" born=1980/02/01 phone=5550199
    => s: registered s-2
    s: register name="Omar Haddad" born=1990-03-04 phone=555-0177
    => s: registered s-3
    settle
    n: accept checked at the desk
    => n: claim n-4 says n-1 = s-2
    => n: claim n-5 says n-2 = s-1
    n: accept
    => n: nothing to accept
    settle
    s: review
    => s: maybe n-3 "Omar Haddad" = s-3 "Omar Haddad" (name, born)
    s: find silva
    => s: group n-1, 2 registrations
    => s:   n-1: name "Ana Silva", born "1980-02-01", phone "555-0199"
    => s:   s-2: name "Anna Silva", born "1980/02/01", phone "5550199"
    => s:   held together by:
    => s:     n-4: n-1 = s-2 "checked at the desk" (the only link)
    s: find bao
    => s: group n-2, 2 registrations
    => s:   n-2: name "Bao Tran", born "1971-05-06", phone "555-0101"
    => s:   s-1: name "Tran, Bao", born "1971", phone "555 0101"
    => s:   held together by:
    => s:     n-5: n-2 = s-1 "checked at the desk" (the only link)
    `)
}

test "accept leaves weaker matches alone, and a shelter that's down doesn't answer" {
  expect_transcript(`
    shelters n
    n: accept
    => n: nothing to accept
    n: register name="Ana Silva" born=1980-02-01 phone=555-0199
    => n: registered n-1
    n: register name="Ana Silva"
    => n: registered n-2
    n: register name="Rui Silva" born=1980-02-01 phone=555-0199
    => n: registered n-3
    n: accept all of them
    => n: nothing to accept
    n: review
    => n: maybe n-1 "Ana Silva" = n-3 "Rui Silva" (born, phone)
    => n: maybe n-1 "Ana Silva" = n-2 "Ana Silva" (name)
    n: register name=Bao
    => n: registered n-4
    crash n
    n: accept
    => n: no answer: the shelter is down
    `)
}

test "accept doesn't join a father and son whose birth dates only share digits" {
  expect_transcript(`
    shelters n
    n: register name="Jose Costa" born=20/10/1975 phone=555-0101
    => n: registered n-1
    n: register name="Jose Costa" born=2010 phone=555-0101
    => n: registered n-2
    n: register name="Omar Haddad" born=8 phone=555-0102
    => n: registered n-3
    n: register name="Omar Haddad" born=1980-02-01 phone=555-0102
    => n: registered n-4
    n: register name="Bao Tran" born=1/11/1980 phone=555-0103
    => n: registered n-5
    n: register name="Bao Tran" born=11/1/1980 phone=555-0103
    => n: registered n-6
    n: register name="Dara Walsh" born=19800201 phone=555-0104
    => n: registered n-7
    n: register name="Dara Walsh" born=1980-02-01 phone=555-0104
    => n: registered n-8
    n: register name="Emre Novak" born=8 phone=555-0105
    => n: registered n-9
    n: register name="Emre Novak" born="8 May 1980" phone=555-0105
    => n: registered n-10
    n: review
    => n: maybe n-1 "Jose Costa" = n-2 "Jose Costa" (name, phone)
    => n: maybe n-3 "Omar Haddad" = n-4 "Omar Haddad" (name, phone)
    => n: maybe n-5 "Bao Tran" = n-6 "Bao Tran" (name, phone)
    => n: maybe n-7 "Dara Walsh" = n-8 "Dara Walsh" (name, phone)
    => n: maybe n-9 "Emre Novak" = n-10 "Emre Novak" (name, phone)
    n: accept
    => n: nothing to accept
    n: find born=2010
    => n: group n-1, 1 registration
    => n:   n-1: name "Jose Costa", born "20/10/1975", phone "555-0101"
    => n: group n-2, 1 registration
    => n:   n-2: name "Jose Costa", born "2010", phone "555-0101"
    `)
}

test "someone who was registered alike three times gets three claims" {
  expect_transcript(`
    shelters n s e
    n: register name="Ana Silva" born=1980-02-01 phone=555-0199
    => n: registered n-1
    s: register name="Ana Silva" born=1980-02-01 phone=555-0199
    => s: registered s-1
    e: register name="Ana Silva" born=1980-02-01 phone=555-0199
    => e: registered e-1
    settle
    s: accept
    => s: claim s-2 says e-1 = n-1
    => s: claim s-3 says e-1 = s-1
    => s: claim s-4 says n-1 = s-1
    s: retract s-2
    => s: s-5 retracts s-2; e-1 and n-1 are still linked by other claims
    settle
    e: find ana
    => e: group e-1, 3 registrations
    => e:   e-1: name "Ana Silva", born "1980-02-01", phone "555-0199"
    => e:   n-1: name "Ana Silva", born "1980-02-01", phone "555-0199"
    => e:   s-1: name "Ana Silva", born "1980-02-01", phone "555-0199"
    => e:   held together by:
    => e:     s-3: e-1 = s-1 (the only link)
    => e:     s-4: n-1 = s-1 (the only link)
    => e:   no longer claimed:
    => e:     s-2: e-1 = n-1 (retracted by s-5)
    `)
}

test "a pair that comes to agree through an accept waits for the next" {
  expect_transcript(`
    shelters n
    n: register name="Ana Silva" born=1980 phone=555-0199
    => n: registered n-1
    n: register name="Anna Silva" born=1980-02-01 phone=555-0199
    => n: registered n-2
    n: register name="Anna Silve" born=01/02/1980 phone=555-0199
    => n: registered n-3
    n: review
    => n: maybe n-1 "Ana Silva" = n-2 "Anna Silva" (name, born, phone)
    => n: maybe n-1 "Ana Silva" = n-3 "Anna Silve" (born, phone)
    => n: maybe n-2 "Anna Silva" = n-3 "Anna Silve" (name, phone)
    n: accept
    => n: claim n-4 says n-1 = n-2
    n: review
    => n: maybe n-1 "Ana Silva" = n-3 "Anna Silve" (name, born, phone)
    n: accept "bed  #12" her sister's word
    => n: claim n-5 says n-1 = n-3
    n: find n-3
    => n: group n-1, 3 registrations
    => n:   n-1: name "Ana Silva", born "1980", phone "555-0199"
    => n:   n-2: name "Anna Silva", born "1980-02-01", phone "555-0199"
    => n:   n-3: name "Anna Silve", born "01/02/1980", phone "555-0199"
    => n:   held together by:
    => n:     n-4: n-1 = n-2 (the only link)
    => n:     n-5: n-1 = n-3 "bed  #12 her sister's word" (the only link)
    `)
}

test "shelters that are cut off each accept a pair with a claim of their own" {
  expect_transcript(`
    shelters n s
    n: register name="A. Costa" born=1980-02-01
    => n: registered n-1
    n: register name="Ana Silva" phone=555-0199
    => n: registered n-2
    n: claim n-1 n-2 married name
    => n: claim n-3 says n-1 = n-2
    partition n / s
    s: register name="Ana Silva" born=1980-02-01 phone=555-0199
    => s: registered s-1
    n: accept
    => n: nothing to accept
    heal
    settle
    partition n / s
    n: accept
    => n: claim n-4 says n-1 = s-1
    s: accept
    => s: claim s-2 says n-1 = s-1
    heal
    settle
    n: retract n-4
    => n: n-5 retracts n-4; n-1 and s-1 are still linked by other claims
    n: groups
    => n: group n-1: n-1 "A. Costa", n-2 "Ana Silva", s-1 "Ana Silva"
    `)
}

test "a crash in a save ends an accept, and what it confirms outlasts a restart" {
  expect_transcript(`
    shelters n
    n: register name="Ana Silva" born=1980-02-01 phone=555-0199
    => n: registered n-1
    n: register name="Ana Silva" born=1980-02-01 phone=555-0199
    => n: registered n-2
    n: register name="Bao Tran" born=1971-05-06 phone=555-0101
    => n: registered n-3
    n: register name="Bao Tran" born=1971-05-06 phone=555-0101
    => n: registered n-4
    crash n saving 50
    n: accept
    => n: crashed while saving, so the change may or may not have been kept
    restart n
    crash n saving 100
    n: accept
    => n: crashed while saving, so the change may or may not have been kept
    restart n
    n: review
    => n: maybe n-3 "Bao Tran" = n-4 "Bao Tran" (name, born, phone)
    n: accept
    => n: claim n-6 says n-3 = n-4
    restart n
    n: groups
    => n: group n-1: n-1 "Ana Silva", n-2 "Ana Silva"
    => n: group n-3: n-3 "Bao Tran", n-4 "Bao Tran"
    `)
}

test "accept takes ids as its reason, and a phone with a remark doesn't agree" {
  expect_transcript(`
    shelters n
    n: register name="Ana Silva" born=1980 phone="555-0111 (sister)"
    => n: registered n-1
    n: register name="Ana Silva" born=1980 phone=555-0111
    => n: registered n-2
    n: register name="Bao Tran" born=1971 phone=555-0103
    => n: registered n-3
    n: register name="Bao Tran" born=1971 phone=555-0103
    => n: registered n-4
    n: deny n-3 n-4
    => n: denial n-5 says n-3 != n-4
    n: accept
    => n: nothing to accept
    n: retract n-5
    => n: n-6 retracts n-5
    n: accept n-1 n-2
    => n: claim n-7 says n-3 = n-4
    n: review
    => n: maybe n-1 "Ana Silva" = n-2 "Ana Silva" (name, born)
    n: find bao
    => n: group n-3, 2 registrations
    => n:   n-3: name "Bao Tran", born "1971", phone "555-0103"
    => n:   n-4: name "Bao Tran", born "1971", phone "555-0103"
    => n:   held together by:
    => n:     n-7: n-3 = n-4 "n-1 n-2" (the only link)
    => n:   different people:
    => n:     n-5: n-3 != n-4 (retracted by n-6)
    `)
}
