// The transmitters that carry programs.
import ./calendar { Minutes }

// Its `changeover` is how long it has to be off the air between two different programs.
pub data Transmitter { name: Text, changeover: Minutes }
