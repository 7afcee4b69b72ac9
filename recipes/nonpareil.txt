rake right at 50,50 size 10 steps 120
rake left at 50,56 size 10 steps 120  # and back
comb down size 7 steps 80
