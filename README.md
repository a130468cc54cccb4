# Formulas From a Mass

A command that finds the formulas that could add up to a measured molecular mass.
