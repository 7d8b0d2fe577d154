KEYS
arrows, PgUp, PgDn, Home, End  move      g  go to a power
Tab        the table or the claims       r  set the number of rows
a  e  d    add, edit or delete one       u  undo
0-9  -     type a term of a guess        v  view every digit
Backspace  erase a guess's last term     x  export as CSV
m          is a column multiplicative?   q  quit
c          compare it with another: f = g, or f = g mod 691
h          is it an eigenform? Passing doesn't show that it's modular
During work, figures and verdicts stay, unless an edit may alter them.

FORMULAS
sigma(3)                   the sum of d^3 over the divisors d of n
sigma(0, [0, 1, 0, -1])    the same with weights, here by d mod 4
prod(1 - q^n)              the product over n = 1, 2, 3, ...
prod(1 + q^(2n - 1))       any an + b will do
[0, 1, -24]                a guess from q^0, unknown after its end
(f^3 - 2*q*g^-1)/1728      + - * / ^, where a quotient must be whole
f(q^2)  f[5n+4]  deriv(f)  q^2 in place of q; a(5n + 4) at q^n; q df/dq
hecke(2, f, weight 12)     the Hecke operator T2. Here and after h, a
                           level and a character may follow the weight:
                           weight 3, level 16, character [0, 1, 0, -1]
