ingredient onion
  price 12.50 per 10 kg
  yield 88%
  1 each = 150 g

ingredient veal bones
  price 2.10 per lb

ingredient chicken thigh
  price 6.80 per kg
  yield 70%  # once it's boned

ingredient butter
  price 2.45 per 250 g
  1 tbsp = 14 g

ingredient gruyère
  price 24 per kg
  yield 95%

ingredient water
  price 0 per l
