// The sizes and units that the parts of the instrument share.

pub const voice_count = 16

// Below 32 kHz, the top keys would be above half the sample rate. Above 384 kHz, the longest
// envelope would have more samples than an F32 can count.
pub type SampleRate = Int where 32_000 <= it <= 384_000

// A sample's position, counted from the first that was rendered, or a number of samples.
pub type Time = Size

// Later than anything can be scheduled.
pub const no_time = Int.max_value()

// A sample that's really reached. The limit is 370 years at the highest rate, and an F64 holds the
// distance between any two exactly.
pub const last_sample = 1 << 52

pub type Elapsed = Int where 0 <= it <= last_sample

// The samples in one stage of an envelope. Even an instant stage takes one.
pub type StageLength = Int where 1 <= it <= 1 << 23

// The most samples that are rendered in one go. A longer buffer is cut into blocks.
pub const block_size = 256

pub type BlockSize = Int where 0 <= it <= block_size

// Work that's the same for all the voices is done for a group of samples at once, with a sample in
// each lane of a vector.
pub const group_size = 16

// How many groups it takes to cover a block.
pub inline fn groups_in(size: BlockSize) -> Int { (size + group_size - 1) / group_size }

// Which of the voices, counted from 0. It's also the voice's lane in a vector.
pub type Lane = Int where 0 <= it < voice_count
