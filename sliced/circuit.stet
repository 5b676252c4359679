// Turns Boolean formulas into a program, and works out each distinct formula only once.
import ./program { Op, Ops, Pass, Register, ones, zeros }

// A term is true where all of its registers are.
pub type Term = List<Register>

pub fn alone(register: Register) -> Term { [register] }

const widest_op = 5

type Formula = any_of(List<Term>) | and_nor(Register, Register, Register)

pub type Circuit { pub readonly register_count: Size, ops: List<Op>, known: Map<Formula, Register> }

// The first registers are the caller's, and the circuit adds its own after them.
pub fn Circuit.new(register_count: Size) -> Circuit {
  Circuit { register_count, ops: [], known: Map() }
}

// Adds an operation that writes one of the caller's registers. If an earlier formula has read that
// register, call `forget` before asking for another.
pub fn Circuit.emit(edit self, op: Op) { @ops.push(op) }

pub fn Circuit.forget(edit self) { @known = Map() }

// Ends a program. The next one may use its results, so they have to be run in order.
pub fn Circuit.take_passes(edit self) -> List<Pass> {
  if @ops.is_empty() { [] } else { [:ops(@take_ops())] }
}

fn Circuit.take_ops(edit self) -> Ops { Ops(replace(edit @ops, [])) }

// Returns a register that's true where a is, and neither b nor c.
pub fn Circuit.and_nor(edit self, a: Register, b: Register, c: Register) -> Register {
  @register_for(:and_nor(a, b, c))
}

// Returns a register that's true where any of the terms is.
pub fn Circuit.any_of(edit self, terms: [Term]) -> Register {
  var simple = terms.filter(term => not term.has(zeros)).map(term => @shortened(term))
  simple.sort()
  simple.dedup()
  if simple.any(term => term.is_empty()) { return ones }
  match simple {
    [] => zeros
    [[only]] => only
    else => @register_for(:any_of(simple))
  }
}

// ORs these terms into the accumulator, and leaves them there. None may be always true.
pub fn Circuit.accumulate(edit self, terms: [Term]) {
  @emit_sum(terms.map(term => @shortened(term)))
}

fn Circuit.emit_sum(edit self, take terms: List<Term>) {
  terms.sort_by_int(term => term.size)
  var next = 0
  while next < terms.size {
    if terms[next..] is [[a], [b], [c], [d], ..] {
      @emit(:any4(a, b, c, d))
      next += 4
    } else {
      @emit(op_for(terms[next]))
      next += 1
    }
  }
}

// Returns an equal term that's in order, and fits one operation.
fn Circuit.shortened(edit self, term: Term) -> Term {
  var factors = term.filter(factor => factor != ones).sorted()
  factors.dedup()
  while factors.size > widest_op {
    part = @register_for(:any_of([factors.split_off(factors.size - widest_op)]))
    factors.push(part)
  }

  factors
}

fn Circuit.register_for(edit self, formula: Formula) -> Register {
  if @known.get(formula) is some(register) { return register }
  to = program.register(@register_count)
  @register_count += 1
  @known[formula] = to
  match formula {
    :and_nor(a, b, c) => @emit(:and_nor(to, a, b, c))
    :any_of([[a, b]]) => @emit(:and2(to, a, b))
    :any_of([[a], [b]]) => @emit(:or3(to, a, b, zeros))
    :any_of([[a], [b], [c]]) => @emit(:or3(to, a, b, c))
    :any_of([[a, b], [c]]) | :any_of([[c], [a, b]]) => @emit(:and_or(to, a, b, c))
    :any_of(terms) => {
      @emit_sum(terms)
      @emit(:store(to))
    }
  }

  to
}

fn op_for(term: Term) -> Op {
  match term {
    [a] => :all1(a)
    [a, b] => :all2(a, b)
    [a, b, c] => :all3(a, b, c)
    [a, b, c, d] => :all4(a, b, c, d)
    [a, b, c, d, e] => :all5(a, b, c, d, e)
    else => panic("a term is shortened before it's emitted")
  }
}
