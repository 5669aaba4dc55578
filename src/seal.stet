// Each block is sent with a receipt, which its acknowledgment has to bring back. A caller can't
// work a receipt out, even from those of other blocks, so having one shows that the block arrived.
import siphash
import ./tokens
import ./wire { Receipt, Stamp }

// One download's secret, so that its receipts are no use in another download of the same file.
pub type Seal { key: [u8; 16] }

pub fn Seal.new() -> Seal { Seal { key: tokens.random_key() } }

// It covers the stamp too, so that a caller can't change when it says that the block was sent.
pub fn Seal.receipt(self, block: Size, sent: Stamp) -> Receipt {
  Receipt(siphash.siphash(@key, concat([u64(block).be_bytes(), sent.be_bytes()])) >> 8)
}

test "a receipt is for one sending of one block, in one download" {
  seal = Seal()
  receipt = seal.receipt(1, 500)
  expect receipt != seal.receipt(2, 500) and receipt != seal.receipt(1, 501)
  expect receipt != Seal().receipt(1, 500)
}
