import bytes

// What an item takes in a list.
pub fn bytes_each<T: Owned + Copy>(item: T) -> Int {
  (bytes.memory_size(List.filled(10_000, item)) else panic("it's plain data")) / 10_000
}
