# 120 covers
80 portions onion soup
40 portions braised chicken
500 g butter  # for the tables

have 4 l brown stock
have 3 kg onion
have 1 kg butter
