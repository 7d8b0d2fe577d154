# qsheet
A sheet of power series with whole-number coefficients, for experiments with modular forms.
