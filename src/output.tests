test name_kind {
  "/dev/stdout"      => :standard_stream
  "/dev/stderr"      => :standard_stream
  "/dev/fd/1"        => :standard_stream
  "/dev/fd/2"        => :standard_stream
  "/dev/fd/10"       => :descriptor
  "/proc/self/fd/11" => :in_proc
  "/dev/null"        => :ordinary
  "dev/stdout"       => :ordinary
}

test "a plain file is only compared and replaced if it isn't given as a descriptor" {
  expect kind_of(each(NameKind.ordinary, :in_proc), :file) == :plain_file
  expect kind_of(each(NameKind.standard_stream, :descriptor), :file) == :stream
}

test "a pipe is waited for, unless it's a standard stream" {
  expect kind_of(each(NameKind.ordinary, :in_proc, :descriptor), :pipe) == :pipe
  expect kind_of(:standard_stream, :pipe) == :stream
}

test "a socket is refused, unless it's already open" {
  expect kind_of(:ordinary, :socket) == :unusable("is a socket")
  expect kind_of(each(NameKind.standard_stream, :descriptor), :socket) == :stream
}
