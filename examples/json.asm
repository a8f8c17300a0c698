# Parses a JSON document into a table of nodes and a pool of strings. It has no known bugs.
#
# r2 is the next byte's address, r3 the end of the input and r4 the latest byte. r5 is the next free
# node, r6 the next free byte in the pool, r7 the depth, and r8 the array or object that's open.
# A node has a kind, its parent, a value and a size, in four bytes each.

const nodes_size 65536
const pool_size 65536
const max_depth 64
buffer nodes nodes_size
buffer pool pool_size
data true_word "true", 0
data false_word "false", 0
data null_word "null", 0

  r2 = r0
  r3 = r0 + r1
  r5 = 16
  call value
  call skip_space
  if r2 != r3 goto bad
  check r7 == 0
  accept
bad:
  reject

# Takes the next byte into r4.
next:
  if r2 >= r3 goto bad
  r4 = u8[r2]
  r2 = r2 + 1
  return

# Leaves the first byte that isn't a space in r4, without taking it. At the end, that's 0.
skip_space:
  r4 = 0
  if r2 >= r3 goto skipped
  r4 = u8[r2]
  if r4 == ' ' goto space
  if r4 == '\n' goto space
  if r4 == '\t' goto space
  if r4 == '\r' goto space
skipped:
  return
space:
  r2 = r2 + 1
  goto skip_space

# Adds a node of the kind in r9, and leaves its offset in r10.
new_node:
  if r5 >= nodes_size goto bad
  r10 = r5
  r5 = r5 + 16
  u32[nodes + r10] = r9
  u32[nodes + r10 + 4] = r8
  r11 = u32[nodes + r8 + 12]
  r11 = r11 + 1
  u32[nodes + r8 + 12] = r11
  return

value:
  call skip_space
  call next
  r9 = r4
  call new_node
  if r4 == '"' goto string
  if r4 == '{' goto object
  if r4 == '[' goto array
  if r4 == 't' goto true
  if r4 == 'f' goto false
  if r4 == 'n' goto null
  if r4 != '-' goto number
  call next
number:
  if r4 < '0' goto bad
  if r4 > '9' goto bad
  r12 = r4 - '0'
  if r12 == 0 goto fraction
  call digits
fraction:
  u32[nodes + r10 + 8] = r12
  if r2 == r3 goto number_done
  r4 = u8[r2]
  if r4 != '.' goto exponent
  r2 = r2 + 1
  call digits
  if r13 == 0 goto bad
  if r2 == r3 goto number_done
  r4 = u8[r2]
exponent:
  r4 = r4 | 0x20
  if r4 != 'e' goto number_done
  r2 = r2 + 1
  call next
  if r4 == '+' goto power
  if r4 == '-' goto power
  r2 = r2 - 1
power:
  r12 = 0
  call digits
  if r13 == 0 goto bad
  u32[nodes + r10 + 12] = r12
number_done:
  return

# Adds digits to the number in r12, and counts them in r13.
digits:
  r13 = 0
digit:
  if r2 >= r3 goto digits_done
  r4 = u8[r2]
  if r4 < '0' goto digits_done
  if r4 > '9' goto digits_done
  r4 = r4 - '0'
  r12 = r12 * 10
  r12 = r12 + r4
  r13 = r13 + 1
  r2 = r2 + 1
  goto digit
digits_done:
  return

true:
  r12 = true_word
  goto word
false:
  r12 = false_word
  goto word
null:
  r12 = null_word
word:
  r12 = r12 + 1
  r13 = u8[r12]
  if r13 == 0 goto word_done
  call next
  if r4 == r13 goto word
  reject
word_done:
  return

string:
  u32[nodes + r10 + 8] = r6
  r14 = r6
character:
  call next
  if r4 == '"' goto string_done
  if r4 == '\\' goto escape
  if r4 < 0x20 goto bad
put:
  check r6 < pool_size
  u8[pool + r6] = r4
  r6 = r6 + 1
  goto character
string_done:
  r14 = r6 - r14
  u32[nodes + r10 + 12] = r14
  return

escape:
  call next
  if r4 == '"' goto put
  if r4 == '\\' goto put
  if r4 == '/' goto put
  if r4 == 'u' goto unicode
  r12 = r4
  r4 = '\n'
  if r12 == 'n' goto put
  r4 = '\t'
  if r12 == 't' goto put
  r4 = '\r'
  if r12 == 'r' goto put
  r4 = 8
  if r12 == 'b' goto put
  r4 = 12
  if r12 == 'f' goto put
  reject

unicode:
  r12 = 0
  r13 = 4
hex:
  call next
  r4 = r4 - '0'
  if r4 <= 9 goto hex_digit
  r4 = r4 + '0'
  r4 = r4 | 0x20
  r4 = r4 - 'a'
  if r4 > 5 goto bad
  r4 = r4 + 10
hex_digit:
  r12 = r12 << 4
  r12 = r12 | r4
  r13 = r13 - 1
  if r13 != 0 goto hex
  r4 = r12
  if r12 < 0x80 goto put
  r4 = r12 >> 8
  u8[pool + r6] = r4
  r6 = r6 + 1
  r4 = r12
  goto put

open:
  if r7 >= max_depth goto bad
  r7 = r7 + 1
  r8 = r10
  goto skip_space

array:
  call open
  if r4 == ']' goto empty
item:
  call value
  call skip_space
  call next
  if r4 == ',' goto item
  if r4 == ']' goto close
  reject

object:
  call open
  if r4 == '}' goto empty
member:
  call skip_space
  call next
  if r4 != '"' goto bad
  r9 = 'k'
  call new_node
  call string
  call skip_space
  call next
  if r4 != ':' goto bad
  call value
  call skip_space
  call next
  if r4 == ',' goto member
  if r4 == '}' goto close
  reject

empty:
  r2 = r2 + 1
close:
  r7 = r7 - 1
  r8 = u32[nodes + r8 + 4]
  return
