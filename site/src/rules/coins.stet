// The coins or washers that a builder trims with, which all weigh the same.
import ./items { Tenths }

pub type Coin = Tenths where 0.1 <= it <= 50.0
