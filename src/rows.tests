test "long multiplication gives the top half of the product" (numbers: [u32; half_count]) {
  for at, sum in mixed_top_halves(numbers) {
    expect u16.wrap(sum) == u16((numbers[at] *% terrain.mixer) >> 16)
  }
}
