// The sample's drawings. The artists that they're credited to are made up.

pub data Drawing {
  artist: Text,
  pivot: (Int, Int),
  anchors: List<(Text, Int, Int)> = [],
  rows: Text,
}

pub const torso = Drawing {
  artist: "Iara Nunes",
  pivot: (6, 7),
  anchors: [
    ("neck", 6, 0), ("chest", 6, 3), ("left shoulder", 0, 1), ("right shoulder", 12, 1),
    ("waist", 6, 8),
  ],
  rows: """
    ..334222433..
    ..345444433..
    ..345444433..
    ..344444333..
    ..344443332..
    ..344433332..
    ..333333322..
    ..223333222..
    .............
    """,
}

pub const sleeve = Drawing {
  artist: "Iara Nunes",
  pivot: (1, 1),
  anchors: [("cuff", 1, 2)],
  rows: """
    .44
    442
    442
    """,
}

pub const arm = Drawing {
  artist: "João Pena",
  pivot: (4, 0),
  anchors: [("grip", 1, 4)],
  rows: """
    ......
    ...22.
    ..443.
    .443..
    443...
    433...
    """,
}

pub const belt = Drawing {
  artist: "Iara Nunes",
  pivot: (4, 0),
  anchors: [("left hip", 1, 2), ("right hip", 7, 2)],
  rows: """
    444454333
    332242221
    .........
    """,
}

pub const leg = Drawing {
  artist: "Iara Nunes",
  pivot: (1, 0),
  anchors: [("ankle", 1, 6)],
  rows: """
    3322
    4432
    4432
    4332
    4332
    3322
    ....
    """,
}

pub const sandal = Drawing {
  artist: "Zé Raimundo",
  pivot: (2, 0),
  rows: """
    ..443
    .5443
    22222
    """,
}

pub const head = Drawing {
  artist: "João Pena",
  pivot: (6, 12),
  anchors: [("crown", 6, 0), ("eyes", 6, 5)],
  rows: """
    ...4444443...
    ..445554443..
    .43333333333.
    .44554444433.
    .45444444433.
    3444444444332
    3444444444332
    .44444344433.
    .44444444432.
    ..444444432..
    ...3333332...
    .....222.....
    .............
    """,
}

pub const face = Drawing {
  artist: "João Pena",
  pivot: (3, 0),
  rows: """
    .1...1.
    .1...1.
    .......
    .15551.
    ..111..
    """,
}

pub const hair = Drawing {
  artist: "Dandara Luz",
  pivot: (8, 3),
  anchors: [("temple", 4, 2)],
  rows: """
    .....3343332.....
    ...33443333322...
    ..3454333323222..
    .334433233222222.
    .333332222222221.
    33322.......22211
    3322.........2211
    322...........211
    .2.............1.
    """,
}

pub const flower = Drawing {
  artist: "Cecília Sato",
  pivot: (2, 2),
  rows: """
    .4.4.
    43334
    .353.
    33232
    .2.2.
    """,
}

pub const hat = Drawing {
  artist: "Zé Raimundo",
  pivot: (10, 8),
  anchors: [("brim", 10, 5)],
  rows: """
    .......4444444.......
    .....44555555544.....
    ...445533333335544...
    ..45333333333333354..
    .4533333333333333354.
    .4333333333333333334.
    453333333333333333354
    433333333333333333334
    433222222222222222334
    .3225252525252525223.
    """,
}

pub const stars = Drawing {
  artist: "Tainá Moura",
  pivot: (7, 2),
  rows: """
    .......4.......
    .......4.......
    .4...44544...4.
    453...443...453
    .3....3.3....3.
    """,
}

pub const bandolier = Drawing {
  artist: "Zé Raimundo",
  pivot: (4, 3),
  rows: """
    33.....33
    .53...35.
    ..33.33..
    ...353...
    ..33.33..
    .53...35.
    33.....33
    44.....33
    """,
}

pub const triangle = Drawing {
  artist: "Tainá Moura",
  pivot: (4, 0),
  rows: """
    ....5....
    ...5.4...
    ...5.4...
    ..5...4..
    ..5...4..
    .5.......
    .5444444.
    """,
}

pub const umbrella = Drawing {
  artist: "Tainá Moura",
  pivot: (7, 14),
  rows: """
    ......5......
    ....23441....
    ..223344411..
    .22233444111.
    2223334441111
    2..3..5..1..1
    ......5......
    ......5......
    ......5......
    ......5......
    ......5......
    ......5......
    ......5......
    ......5......
    ......5......
    .....55......
    """,
}

pub const berimbau = Drawing {
  artist: "Zé Raimundo",
  pivot: (1, 14),
  anchors: [("cord", 1, 18)],
  rows: """
    .....4
    ....45
    ...4.5
    ...3.5
    ..4..5
    ..3..5
    ..3..5
    .4...5
    .3...5
    .3...5
    .3...5
    .3...5
    .3...5
    .3...5
    .3...5
    .3...5
    .3...5
    ..3..5
    ..3..5
    ...2.5
    ....25
    .....2
    """,
}

pub const gourd = Drawing {
  artist: "Cecília Sato",
  pivot: (3, 1),
  rows: """
    .443.
    45433
    44332
    43322
    .222.
    """,
}

pub const pandeiro = Drawing {
  artist: "Zé Raimundo",
  pivot: (6, 4),
  rows: """
    ..343..
    .45554.
    3555553
    4555554
    3555542
    .45442.
    ..242..
    """,
}

pub const crown = Drawing {
  artist: "Tainá Moura",
  pivot: (5, 7),
  rows: """
    .....5.....
    .5...4...5.
    .4..444..3.
    .44.454.33.
    .444444333.
    43535353532
    """,
}

pub const feathers = Drawing {
  artist: "Dandara Luz",
  pivot: (13, 23),
  rows: """
    ............555............
    .....555...55555...555.....
    .....5555..44444..5555.....
    .....55444.44444.44455.....
    ....544444.44444.444445....
    .....44444333233344444.....
    .5...44223333233332244...5.
    555443332333323333233344555
    554444332333323333233444455
    544443333233323332333344445
    444423333233323332333324444
    .4432233322332332233322344.
    ..33322333233233233322333..
    544333223322323223322333445
    544333322332.2.233223333445
    544333332232323232233333445
    44422233322.222.22333222444
    4433322223222.2223222233344
    .43333332222...22223333334.
    .54433333222...22233333445.
    .5442222223.....3222222445.
    .54433333.........33333445.
    .554333.............333455.
    ...44.................44...
    """,
}
