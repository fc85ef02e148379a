# Conversions that hold for every ingredient. Spoons and cups are the metric ones.
units
  1 kg = 1000 g
  1 lb = 453.59237 g
  1 l = 1000 ml
  1 cup = 250 ml
  1 tbsp = 15 ml
  1 ladle = 200 ml
  1 dozen = 12 each
