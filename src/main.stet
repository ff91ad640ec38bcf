import ./timing { Limits }

fn main() {
  Console.print("worst-case reset time: {Limits {}.worst_case_reset()}ms")
}
