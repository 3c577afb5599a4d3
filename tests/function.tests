import ./helpers { counting_loop, v }

test "a listing shows every definition and jump" {
  expect counting_loop().listing() == """
    v0 = initial step
    b0:
      v1 = op()
      -> b1
    b1:
      v2 = merge x [b0: v1, b2: v3]
      -> b2, b3
    b2:
      v3 = op(v2, v0)
      -> b1
    b3:
      v4 = op(v2)

    """
}

test "each new value is unused" {
  var function = counting_loop()
  expect function.new_value() == v(5)
  expect function.new_value() == v(6)
}
