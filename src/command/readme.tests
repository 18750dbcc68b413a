import server/scenarios
import ../inputs { Input }
import ../main { run, with_tool }

const readme: [u8] = embed "../../README.md"

fn first_block_of(language: Str) -> Text {
  (_, some(rest)) = readme.cut_bytes("```{language}\n") else panic("README.md has such a block")
  rest.cut_bytes("```").0.utf8_lossy()
}

test "README.md's first file prints the bills that are shown below it" with scenarios {
  shown = first_block_of("text")
  expect shown.contains("BILLS")
  with_tool(() => {
    expect run("", Input { text: first_block_of("json") }).stdout.starts_with(shown)
  })
}
