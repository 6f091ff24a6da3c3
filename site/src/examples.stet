// Traditional tunes that show what can be typed.
import ./music/key { Key }
import ./song { Song }

pub const amazing_grace = Song {
  title: "Amazing Grace",
  key: Key { fifths: 1 },
  meter: :three_four,
  pickup: 24,
  tempo: 90,
  text: """
    D G2 B/ G/ B2 A G2 E D2
    A-maz-ing _ grace, how sweet the sound
    ’Twas grace that _ taught my heart to fear,

    D G2 B/ G/ B2 A D'5
    that saved a _ wretch like me!
    and grace my _ fears re-lieved.

    B D'. B/ D'/ B/ G2 D E. G/ G/ E/ D2
    I once _ was _ lost, but now _ am _ found,
    How pre-_cious _ did that grace _ ap-_pear

    D G2 B/3 A/3 G/3 B2 A G5
    was blind, but _ _ now I see.
    the hour I _ _ first be-lieved.
    """,
}

const greensleeves = Song {
  title: "Greensleeves",
  key: Key { fifths: -1, mode: :minor },
  meter: :six_eight,
  pickup: 12,
  tempo: 80,
  text: """
    D/ F G/ A/. B/4 A/ G E/ C/. D/4
    A-las, my love, _ you do me wrong _

    E/ F D/ D/. C#/4 D/ E C#/ A,
    to cast me off _ dis-cour-teous-ly,

    D/ F G/ A/. Bb/4 A/ G E/ C/. D/4
    for I have lov-_ed you so long, _

    E/ F/. E/4 D/ C#/. B,/4 C#/ D5/2
    de-light-ing in your com-pa-ny.
    """,
}

const frere_jacques = Song {
  title: "Frère Jacques",
  key: Key { fifths: -1 },
  tempo: 120,
  text: """
    F G A F  F G A F
    Frè-re Jac-ques, Frè-re Jac-ques,

    A Bb C'2  A Bb C'2
    dor-mez-vous? Dor-mez-vous?

    C'/ D'/ C'/ Bb/ A F  C'/ D'/ C'/ Bb/ A F
    Son-nez les ma-ti-nes! Son-nez les ma-ti-nes!

    F C F2  F C F2
    Ding, dang, dong. Ding, dang, dong.
    """,
}

const the_entertainer = Song {
  title: "The Entertainer",
  meter: :two_four,
  pickup: 12,
  tempo: 72,
  text: """
    D/4 D#/4 | E/4 C'/ E/4 C'/ E/4 C'3/2
    C'/4 D'/4 D#'/4 |
    E'/4 C'/4 D'/4 E'/ B/4 D'/ | C'.

    D/4 D#/4 | E/4 C'/ E/4 C'/ E/4 C'7/4
    A/4 G/4 |
    F#/4 A/4 C'/4 E'/ D'/4 C'/4 A/4 | D'.

    D/4 D#/4 | E/4 C'/ E/4 C'/ E/4 C'3/2
    C'/4 D'/4 D#'/4 |
    E'/4 C'/4 D'/4 E'/ B/4 D'/ | C' R/
    """,
}

const mountain_king = Song {
  title: "In the Hall of the Mountain King",
  key: Key { fifths: 2, mode: :minor },
  clef: :bass,
  tempo: 132,
  text: """
    B,/ C#/ D/ E/ F#/ D/ F#
    E#/ C#/ E# E/ C/ E
    B,/ C#/ D/ E/ F#/ D/ F#/ B/
    A/ F#/ D/ F#/ A R
    """,
}

const jingle_bells = Song {
  title: "Jingle Bells",
  tempo: 160,
  text: """
    |: E E E2  E E E2
    Jin-gle bells, jin-gle bells,

    E G C. D/ E4
    jin-gle all the way!

    F F F. F/ F E E E/ E/
    Oh, what fun it is to ride in a

    [1 E D D E D2 G2 :|
    one-horse o-pen sleigh, hey!

    [2 G G F D C4
    one-horse o-pen sleigh!
    """,
}

pub const all: List<Song> = [
  amazing_grace,
  frere_jacques,
  greensleeves,
  the_entertainer,
  mountain_king,
  jingle_bells,
]
