// An immutable sorted file of keys and values, which are any bytes.

pub module

part writer, source, reader, cursor
