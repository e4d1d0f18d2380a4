import file_details
import system { FakeDisk }
import unix { FakeProcess }
import ./survey { survey }

with Fs, Disk, FileInfo, FileControl = FakeDisk.new(), Process = FakeProcess.new()

// Returns what a list would do, or else its faults. It's written with > for a tab and ; for a
// line's end.
fn verdict_on(list: Str) -> Text {
  io.make_folders("top")
  project.create("top")
  opened = project.open("top")
  for folder in ["s/old", "u"] { opened.folder.make_folders(folder) }
  for file in ["a", "b", "plan.dxf", "s/a", "s/b"] { opened.folder.save(file, "") }
  file_details.make_symlink("old", "top/s/link")
  ledger = Ledger.new()
  verdict =
    judge(opened, survey(opened, ledger), ledger, list.replace(">", "\t").replace(";", "\n"))
  (if verdict.is_refused() { verdict.reasons() } else { verdict.move().lines() }).join("; ")
}

const malformed = "expected an old name, one tab and a new name"

test verdict_on {
  ""                             => ""
  "a>a;./s/>s"                   => ""
  "\u{feff}b>c\r;\r; > ;a>b\r"   => "moved b to c; moved a to b"
  "a>b;b>a"                      => "moved a to b; moved b to a"
  "a>my notes "                  => "moved a to my notes "
  "s/a>t/b;s/b>t/a;s>t"          => "moved s/a to t/b; moved s/b to t/a; moved s to t"
  "s>s/old;s/old>s"              => "moved s to s/old; moved s/old to s"
  "s>a;a>a/c"                    => "moved s to a; moved a to a/c"
  "s>t;s/a>s/a;u>s"              => "moved s to t; moved u to s"
  "/here/top/a>/here/top/u/../c" => "moved a to c"
  "s>t;a>t/link/a"               => "moved s to t; moved a to t/old/a"
  "s>t;u>s;a>s/link"             => "moved s to t; moved u to s; moved a to s/link"

  ";a;;a>b>c"                    => "line 2: {malformed}; line 4: {malformed}"
  ">c;a>"                        => "line 1: {malformed}; line 2: {malformed}"
  "lost>c;a/b>d"                 => "line 1: there's no lost; line 2: there's no a/b"
  "a>c;./a>d"                    => "line 2: a is listed twice"
  "a>c;b>c"                      => "line 2: a and b would both be named c"
  "b>a;a>a"                      => "line 2: b and a would both be named a"
  "a>b"                          => "line 1: b already exists"
  "a>s/a;s>s"                    => "line 1: s/a already exists"
  "s>u"                          => "line 1: u already exists"
  "s>t;a>t/a"                    => "line 2: s/a and a would both be named t/a"
  "a>t/a;s>t"                    => "line 2: s/a and a would both be named t/a"
  "a>t/a"                        => "line 1: there would be no folder t"
  "s>t;s/a>s/a"                  => "line 2: there would be no folder s"
  "s>s/new"                      => "line 1: there would be no folder s"
  "a>b/a"                        => "line 1: there would be no folder b"
  "s>t;u>s;a>s/link/a"           => "line 3: there would be no folder s/link"
  "a>../a;b>a"                   => "line 1: ../a can't be reached inside the project"
  "a>/a;b>u/."                   => "line 1: /a can't be reached inside the project; line 2: u/. can't be reached inside the project"
  "a>.a"                         => "line 1: hidden files and folders aren't part of the project"
  "s/link>c"                     => "line 1: s/link isn't a file or a folder"
  "plan.dxf>plan"                => "line 1: a rename can't add or drop the ending .dxf, which marks a drawing"
}

test "a new name that no disk allows is a fault of its line" {
  name = each("x".repeat(256), "a\u{0}b")
  expect verdict_on("a>{name}") == "line 1: {name} isn't a name that this disk allows"
}

test "an old name that no disk allows is a fault of its line" {
  expect verdict_on("{each("x".repeat(256), "a\u{0}b")}>c").starts_with("line 1: ")
}
