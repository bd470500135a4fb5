import codec

// Saved fingerprints can't be made again, so any change to this would forget every refusal.
test "an address's fingerprint is the one that sha256sum gives, however it's typed" {
  address = Email.read(each("joao@example.com", "JOAO@Example.com")) else never
  expect codec.hex(of(address))
    == "71b16e248e9124bd343eba891b4c1289937a3047312112c0c83b563408b45822"
}
