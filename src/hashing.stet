// The multiplication that the sieve's hashes are made by.

// This is 2^64 divided by the golden ratio, which spreads numbers that are alike evenly over a
// product's high bits. It's odd, so no two numbers have the same product.
pub const multiplier: u64 = 0x9e37_79b9_7f4a_7c15
