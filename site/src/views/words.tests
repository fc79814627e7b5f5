expect verdict(:stalls(0, 0), [:pip]) == "Nobody dares to go first."
expect verdict(:repeats(4, 12), [:fen]) == "The music goes on, but Fen is left waiting."

expect verdict(:wanders, [:pip, :fen, :moss])
  == "The music goes on, but Pip, Fen and Moss are left waiting."

expect verdict(:repeats(5, 6), [])
  == "The music never stalls. From bar 5, the same jumps come round every 6 bars."

expect prospect(:stalls(3, 8), :wanders) == "It keeps the music going all day."
