// Compares the package with the slow model in model/, on random snippets.
import snippets { Layout, Snippet }
import ./editor
import ./model/prediction { predict, unmarked }
import ./recipes { Sample, Step }

fn expect_as_predicted(snippet: Snippet, steps: [Step], layout: Layout) {
  expected = predict(steps, layout)
  buffer = editor.expand(snippet.to_snippet_text(layout))
  expect buffer.marked.utf8_lossy() == expected.marked
  expect buffer.options == expected.options
}

fn names_lost(steps: [Step]) -> List<Text> {
  _ = predict(steps, Layout {}) catch :names_lost(names) { return names }
  []
}

test "random snippets are linked, numbered, laid out and refused as the model says" {
  var built = 0, own_mirrors = 0, lost_names = 0
  for seed in 0..4000 {
    steps = recipes.draw(u64(seed))
    layout = recipes.draw_layout(u64(seed))
    snippet = recipes.build(steps) catch problem {
      match problem {
        :contains_own_mirror(_) => {
          expect predict(steps, layout) fails :own_mirror
          own_mirrors += 1
        }
        :unknown_inner_name(_) => expect predict(steps, layout) fails :link_to_nothing
        :exposed_blank_dropped(name) => {
          expect names_lost(steps).has(name)
          lost_names += 1
        }
        else => panic("seed {seed}: {problem}")
      }

      continue
    }

    expect_as_predicted(snippet, steps, layout)
    built += 1
  }

  expect built > 2500 and own_mirrors > 250 and lost_names > 5
}

test "random snippets that are mostly white space have their tabs replaced as the model says" {
  samples = recipes.samples(2000, recipes.draw_mostly_white)
  expect samples.size > 1250
  for sample in samples {
    layout = Layout { ..sample.layout, spaces_per_tab: 1 + Int(sample.seed % 3) }
    expect_as_predicted(sample.snippet, sample.steps, layout)
  }
}

// Checks the snippet text, and then the plain text with the sample's values.
fn expect_both_as_predicted(sample: Sample, layout: Layout) {
  expect_as_predicted(sample.snippet, sample.steps, layout)

  values = sample.values()
  expected = predict(sample.steps, layout, values)
  (text, ranges) = unmarked(expected.marked)
  plain = sample.snippet.to_plain(:bytes, layout, values)
  expect plain.text.bytes == text and plain.cursor == ranges[0][0].start
  for stop in plain.stops {
    expect (stop.mirrors + [stop.range]).sorted_by(range => range.start) == ranges[stop.number]
    expect stop.options == (expected.options.get(stop.number) else [])
  }
}

test "random snippets show their fallbacks, and any values, as the model says" {
  set_time_limit(120s)
  samples = recipes.samples(2000, recipes.draw_with_variables)
  expect samples.size > 1250
  for sample in samples { expect_both_as_predicted(sample, sample.layout) }
}

test "random snippets are trimmed as the model says, in both outputs" {
  set_time_limit(120s)
  samples = recipes.samples(2000, recipes.draw_ragged)
  expect samples.size > 1250
  for sample in samples { expect_both_as_predicted(sample, sample.trimming_layout()) }
}
