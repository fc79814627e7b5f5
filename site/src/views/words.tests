expect verdict(:stalls(0, 0), [:pip], none) == "Nobody dares to go first."
expect verdict(:repeats(4, 12), [:fen], none) == "The music goes on, but Fen is left waiting."

expect verdict(:wanders, [:pip, :fen, :moss], none)
  == "The music goes on, but Pip, Fen and Moss are left waiting."

expect verdict(:repeats(5, 6), [], none)
  == "The music never stalls. From bar 5, the same jumps come round every 6 bars."

expect verdict(:repeats(40, 6), [], Lull { first: 26, last: 38 })
  == "The pond is empty from bar 26 to bar 38. From bar 40, the same jumps come round every 6 bars."

expect prospect(:stalls(3, 8), :wanders) == "It keeps the music going all day."
