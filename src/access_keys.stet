// The keys that the relay hands out. It shows each one once, and keeps only its hash.
import codec
import sha256

pub data KeyHash { digest: [u8; 32] }

pub fn generate() -> Text { codec.hex(Random.bytes(16)) }

pub fn hash(key: Str) -> KeyHash { KeyHash { digest: sha256.sha256(key) } }
