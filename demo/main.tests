import system { FakeLog, FakeStdout }

const expected: List<Text> = [
  `function ${1:show_$2}(\$${2:rows}) {`,
  "\t" + `foreach (\$$2 as \$${3:item}) {`,
  "\t\t" + `${4|echo,yield|} \$$3;$0`,
  "\t" + `\}`,
  `\}`,
  "",
  `function show_rows($rows) {`,
  `  foreach ($rows as $item) {`,
  `    echo $item;`,
  `  }`,
  `}`,
  "",
  "stop 1: 9..18",
  "stop 2: 20..24, 14..18, 40..44",
  "stop 3: 49..53, 67..71",
  "stop 4: 61..65",
  "cursor: 72",
]

test "the loop runs over the function's parameter" {
  var stdout = FakeStdout.new()
  code = with Console = edit stdout, Log = FakeLog.new() { main() }
  expect code == 0
  expect stdout.out.utf8_lossy() == expected.join("\n") + "\n"
}
