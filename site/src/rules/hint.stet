// The next move on a shortest way to the bay.
import ./gate { Gate }

pub type Hint = take_gate(Gate) | go_to_bay

pub fn first_move(route: [Gate]) -> Hint {
  if route.first() is some(gate) { :take_gate(gate) } else { :go_to_bay }
}
