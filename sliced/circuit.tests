import ./half { load }
import ./program { register }
import ./stones { StonePlanes }

// The two constants, and eight inputs.
type Input = u32 where it < 10

// Runs the circuit with a different combination of inputs in each of the first 256 lanes.
fn truth_table(edit circuit: Circuit) -> List<u64> {
  var registers = program.new_registers(circuit.register_count)
  for input in 0..8 {
    for lane in 0..256 {
      registers[register(2 + input) + lane / 64] |= u64((lane >> input) & 1) << (lane % 64)
    }
  }

  _ = circuit.take_ops().run(half.ones(), edit registers, proof_only(StonePlanes { cells: 0 }))
  registers
}

fn check_formulas(formulas: [List<Term>]) {
  var circuit = Circuit(10)
  results = formulas.map(terms => circuit.any_of(terms))
  registers = truth_table(edit circuit)
  for i, result in results {
    for lane in 0..256 {
      expected = formulas[i].any(term => term.all(input => half.has(load(registers, input), lane)))
      expect half.has(load(registers, result), lane) == expected
    }
  }
}

test "a program computes its formulas" (formulas: List<List<List<Input>>>) {
  check_formulas(formulas.map(terms => terms.map(term => term.map(input => register(input)))))
}

test "terms of every length, alone and in pairs" {
  inputs: Term = List.filled_by(8, i => register(2 + i))
  (front, back) = (copy inputs[..each(0..9)], copy inputs[each(0..9)..])
  check_formulas([[front], [front, back], [front, inputs]])
}

test "and_nor needs its first register and neither other" {
  var circuit = Circuit(10)
  result = circuit.and_nor(register(2), register(3), register(4))
  expect truth_table(edit circuit)[result] == 0x0202_0202_0202_0202  // Lanes 1, 9, 17...
}

test "a formula is worked out once, until it's forgotten" {
  var circuit = Circuit(10)
  (a, b, c) = (register(2), register(3), register(4))
  first = circuit.any_of([[a, b], [c]])
  expect circuit.any_of([[c], [b, a, b], [c, ones]]) == first
  expect circuit.take_ops().list.size == 1
  circuit.forget()
  expect circuit.any_of([[a, b], [c]]) != first
}
