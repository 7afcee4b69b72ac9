# The same strokes as nonpareil.txt, made long enough for a bath of 400 by 200.
rake right at 50,50 size 10 steps 500
rake left at 50,56 size 10 steps 500  # and back
comb down size 7 steps 340
