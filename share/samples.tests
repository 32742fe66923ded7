// A helper for the tests of both the server and the page.

pub fn sample_of(build: Int, setup: Int, values: [Micros] = [1]) -> Sample {
  Sample { build_id: BuildId(build), setup_id: SetupId(setup), values: copy values }
}
