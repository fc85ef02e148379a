# None of these can be costed.
recipe glaze
  makes 1 l
  4 l jus

recipe jus
  makes 2 l
  1 kg veal bones
  1/2 l glaze

recipe saffron chicken
  serves 2
  2 each chicken thigh
  0.1 g saffron
  2 tbsp glaze
