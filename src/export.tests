import ./sheet { Sheet }

test "the export has every digit, every blank and each first counterexample" {
  text = """
    rows 7
    column s = sigma(30)
    column g = [0, 1, -3, 5, 0, 0, 15]
    column few = [0]
    column pole = 1/q
    claim s is multiplicative
    claim g is multiplicative
    claim few is multiplicative
    claim few = s
    claim g = s mod 5
    """
  expected = """
    n,s,g,few,pole
    0,0,0,0,
    1,1,1,,
    2,1073741825,-3,,
    3,205891132094650,5,,
    4,1152921505680588801,0,,
    5,931322574615478515626,0,,
    6,221073919926625563736250,15,,

    column,status
    s = sigma(30),known through q^6
    "g = [0, 1, -3, 5, 0, 0, 15]",known through q^6
    few = [0],known through q^0
    pole = 1/q,undefined: a quotient has a negative power of q

    claim,verdict,checked through,first failure,counterexample
    s is multiplicative,holds so far,6,,
    g is multiplicative,fails,6,6,"at q^6: a(6) = 15, but a(2) * a(3) = -3 * 5 = -15"
    few is multiplicative,not checked,,,
    few = s,holds so far,0,,
    g = s mod 5,fails,2,2,at q^2: -3 and 1073741825 leave 2 and 0 mod 5
    """
  expect to_csv(Results.of(Sheet.parse(text))) == expected + "\n"
}
