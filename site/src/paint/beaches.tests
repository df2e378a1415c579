test "beaches that launch from one tile stand side by side" {
  (here, there) = (Point { x: 16.5, y: 7.5 }, Point { x: 17.5, y: 3.5 })
  expect [0, 1, 2].map(i => place_in_row([here, there, here], i)) == [-0.5, 0.0, 0.5]
}
