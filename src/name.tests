test "a name holds only letters, digits, dots, hyphens and underscores" {
  allowed = "abcdefghijklmnopqrstuvwxyzABCDEFGHIJKLMNOPQRSTUVWXYZ0123456789.-_"
  for code in 0..128 {
    byte = u8(code)
    expect (Name.of("a{Char(byte)}") is not none) == allowed.bytes.has(byte)
  }
}
