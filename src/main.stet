// Everyone Broke the Cable: a game of deduction, played a line at a time.

fn main() { Console.print("EVERYONE BROKE THE CABLE") }
