# platecost

Works out what one portion of each dish costs, from files of ingredient prices and recipes.
SPEC.md says what it has to do.
