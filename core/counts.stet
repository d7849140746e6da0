// Request and error counts, and the exact arithmetic on them.

// What was counted in one span of time. It comes from outside, so it may be nonsense.
pub data Window { requests: Int, errors: Int }

// What was counted for the same traffic before the incident and during it.
pub data Counts { before: Window, during: Window }

pub fn Counts.zero() -> Counts {
  nothing = Window { requests: 0, errors: 0 }
  Counts { before: nothing, during: nothing }
}

pub fn Window.is_valid(self) -> Bool { 0 <= @errors <= @requests }

pub fn Counts.is_valid(self) -> Bool {
  // The report's claims call this, so what it means is spelled out.
  claim result
    == (0 <= @before.errors <= @before.requests and 0 <= @during.errors <= @during.requests)

  @before.is_valid() and @during.is_valid()
}

// Says whether these could be some of the requests in `whole`. A part can't have more errors than
// the whole, and it can't have more successes either.
pub fn Window.fits_in(self, whole: Window) -> Bool {
  claim result
    == (0 <= @errors <= whole.errors and 0 <= @requests - @errors <= whole.requests - whole.errors)

  @is_valid()
    and whole.is_valid()
    and @errors <= whole.errors
    and @requests - @errors <= whole.requests - whole.errors
}

pub fn Counts.fits_in(self, whole: Counts) -> Bool {
  claim result
    == (0 <= @before.errors <= whole.before.errors
      and 0 <= @during.errors <= whole.during.errors
      and 0 <= @before.requests - @before.errors <= whole.before.requests - whole.before.errors
      and 0 <= @during.requests - @during.errors <= whole.during.requests - whole.during.errors)

  @before.fits_in(whole.before) and @during.fits_in(whole.during)
}

fn Window.without(self, part: Window) -> Window {
  require part.fits_in(self)

  Window { requests: @requests - part.requests, errors: @errors - part.errors }
}

pub fn Counts.without(self, part: Counts) -> Counts {
  require part.fits_in(self)
  claim result.is_valid()
  claim result.before.requests + part.before.requests == @before.requests
  claim result.before.errors + part.before.errors == @before.errors
  claim result.during.requests + part.during.requests == @during.requests
  claim result.during.errors + part.during.errors == @during.errors

  Counts { before: @before.without(part.before), during: @during.without(part.during) }
}

fn Window.plus(self, other: Window) -> Window {
  require @is_valid(), other.is_valid(), other.requests <= Int.max_value() - @requests

  Window { requests: @requests + other.requests, errors: @errors + other.errors }
}

pub fn Counts.plus(self, other: Counts) -> Counts {
  require @is_valid(), other.is_valid()
  require other.before.requests <= Int.max_value() - @before.requests
  require other.during.requests <= Int.max_value() - @during.requests

  Counts { before: @before.plus(other.before), during: @during.plus(other.during) }
}

// Puts a baseline's past in place of this one's, if there is a baseline.
pub fn Counts.against(self, baseline: Counts?) -> Counts {
  Counts { before: baseline?.before else @before, during: @during }
}

pub fn Counts.has_requests(self) -> Bool { @before.requests != 0 or @during.requests != 0 }

pub fn Counts.has_sample(self, min_sample: Int) -> Bool {
  @before.requests >= min_sample and @during.requests >= min_sample
}

// Returns the errors that the incident's requests would have had at the earlier rate. It rounds up,
// so that rounding never makes an unchanged rate look worse.
pub fn Counts.expected_errors(self) -> Int {
  require @is_valid(), @before.requests > 0
  claim 0 <= result <= @during.requests
  claim (result - 1) * @before.requests < @during.requests * @before.errors
  claim @during.requests * @before.errors <= result * @before.requests

  @during.requests.mul_div(@before.errors, @before.requests, :ceiling) else never
}
