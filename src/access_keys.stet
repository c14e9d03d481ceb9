// The keys that the relay hands out. It shows each one once, and keeps only its hash.
import codec
import sha256

pub data KeyHash { digest: [u8; 32] }

pub fn generate() -> Text { codec.hex(Random.bytes(16)) }

pub fn hash(key: Str) -> KeyHash { KeyHash { digest: sha256.sha256(key) } }

expect codec.hex(hash("abc").digest).starts_with("ba7816bf8f01cfea414140de5dae2223")

test "each key is 128 fresh bits" {
  keys = List.filled_by(20, _ => generate())
  expect Set.of(keys).size == 20 and keys.all(key => codec.from_hex(key)?.size == 16)
}
