# Each stock is started with some of the other, and the brown one with some of its own last batch.
recipe brown stock
  makes 10 l
  6 kg veal bones
  4 each onion
  12 l water
  2 ladle brown stock
  1 l white stock

recipe white stock
  makes 8 l
  1 1/2 kg chicken thigh
  9 l water
  1 ladle brown stock

recipe onion soup
  makes 2.4 l
  1 portion = 300 ml
  1.2 kg onion
  4 tbsp butter
  2 l brown stock
  320 g gruyère

recipe braised chicken
  serves 4
  720 g chicken thigh
  1 each onion
  2 cup white stock
