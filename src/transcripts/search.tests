// What find looks for, and which searches it refuses.
import server/scenarios
import /src/main { expect_transcript }

with scenarios

test "a search for a name isn't thrown off by punctuation" {
  expect_transcript(`
    shelters n
    n: register name="Ana Silva"
    => n: registered n-1
    n: register name="Mary-Jane O’Neil"
    => n: registered n-2
    n: register name="Joan Adams" note="Ana's aunt"
    => n: registered n-3
    n: find Silva, Ana
    => n: group n-1, 1 registration
    => n:   n-1: name "Ana Silva"
    n: find oneil
    => n: group n-2, 1 registration
    => n:   n-2: name "Mary-Jane O’Neil"
    n: find O'Neil, Mary Jane
    => n: group n-2, 1 registration
    => n:   n-2: name "Mary-Jane O’Neil"
    n: find ana
    => n: group n-1, 1 registration
    => n:   n-1: name "Ana Silva"
    n: find ""
    => n: nobody matches ""
    n: find ?
    => n: nobody matches "?"
    `)
}

test "a search can be for a phone, a note or a home, even one that was corrected" {
  expect_transcript(`
    shelters a b
    a: register phone="(555) 0199" note="Boy, about 4, red coat"
    => a: registered a-1
    b: register name="Tomé Reis" home="São João"
    => b: registered b-1
    settle
    b: claim a-1 b-1 his aunt knew him
    => b: claim b-2 says a-1 = b-1
    b: correct a-1 phone=555-0123
    => b: b-3 corrects the phone of a-1
    settle
    a: find phone=555-0199
    => a: group a-1, 2 registrations
    => a:   a-1: phone "555-0123", note "Boy, about 4, red coat"
    => a:   b-1: name "Tomé Reis", home "São João"
    => a:   held together by:
    => a:     b-2: a-1 = b-1 "his aunt knew him" (the only link)
    a: find note=coat RED
    => a: group a-1, 2 registrations
    => a:   a-1: phone "555-0123", note "Boy, about 4, red coat"
    => a:   b-1: name "Tomé Reis", home "São João"
    => a:   held together by:
    => a:     b-2: a-1 = b-1 "his aunt knew him" (the only link)
    a: find home="sao joao"
    => a: group a-1, 2 registrations
    => a:   a-1: phone "555-0123", note "Boy, about 4, red coat"
    => a:   b-1: name "Tomé Reis", home "São João"
    => a:   held together by:
    => a:     b-2: a-1 = b-1 "his aunt knew him" (the only link)
    a: find phone=0199 555
    => a: nobody matches "phone=0199 555"
    a: find 5550123
    => a: nobody matches "5550123"
    a: find phone=
    => a: nobody matches "phone="
    `)
}

test "a date of birth is found whatever its separators, but only in the same order" {
  expect_transcript(`
    shelters n
    n: register name=Ana born=1980/02/01
    => n: registered n-1
    n: register name=Bo born=1980-01-02
    => n: registered n-2
    n: find born=1980-02-01
    => n: group n-1, 1 registration
    => n:   n-1: name "Ana", born "1980/02/01"
    n: find born=1980
    => n: group n-1, 1 registration
    => n:   n-1: name "Ana", born "1980/02/01"
    => n: group n-2, 1 registration
    => n:   n-2: name "Bo", born "1980-01-02"
    n: find born=01-02-1980
    => n: nobody matches "born=01-02-1980"
    n: find name=bo
    => n: group n-2, 1 registration
    => n:   n-2: name "Bo", born "1980-01-02"
    n: find name=n-1
    => n: nobody matches "name=n-1"
    `)
}

test "a search with a stray = is refused, unless it finds somebody" {
  expect_transcript(`
    shelters n
    n: register name="Ana Silva" born=1980 phone=555-0199
    => n: registered n-1
    n: register name=Bo note="bed=12"
    => n: registered n-2
    n: find name=Ana born=1980
    => n: refused: search one detail, as in find phone=555-0199
    n: find Phone=555-0199
    => n: refused: search one detail, as in find phone=555-0199
    n: find phone = 555-0199
    => n: refused: search one detail, as in find phone=555-0199
    n: find age=5
    => n: refused: search one detail, as in find phone=555-0199
    n: find phone=555-0100
    => n: nobody matches "phone=555-0100"
    n: find Zed
    => n: nobody matches "Zed"
    n: find note=bed=12
    => n: group n-2, 1 registration
    => n:   n-2: name "Bo", note "bed=12"
    n: find note=bed=13
    => n: refused: search one detail, as in find phone=555-0199
    `)
}
