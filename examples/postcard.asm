# Parses a postcard, which is "PC01" and then chunks. A chunk has a four-byte tag, a one-byte length
# and a body. The parser has seven bugs, and the samples show none of them.
#
# r2 is the next chunk, r3 the end of the input, r4 the tag, r5 the length and r6 the body.
# r10 counts the stamps, and r11 is 1 once there's a name.

steps 20000

const name_size 16
const max_stamps 8
buffer name name_size
buffer stamps max_stamps
data urgent "priority:", 0

  if r1 < 4 goto bad
  r4 = u32[r0]
  if r4 != 'PC01' goto bad
  r2 = r0 + 4
  r3 = r0 + r1

next_chunk:
  if r2 == r3 goto done
  r7 = r3 - r2
  if r7 < 4 goto bad
  r4 = u32[r2]
  r5 = u8[r2 + 4]  # Bug: the header has five bytes, not four.
  r6 = r2 + 5
  r2 = r6 + r5
  if r2 > r3 goto bad
  if r4 == 'NAME' goto name_chunk
  if r4 == 'SIZE' goto size_chunk
  if r4 == 'STMP' goto stamp_chunk
  if r4 == 'NOTE' goto note_chunk
  if r4 == 'BACK' goto back_chunk
  if r4 == 'SEAL' goto seal_chunk
  goto next_chunk

name_chunk:
  if r5 > name_size goto bad
  r7 = 0
copy_name:
  if r7 == r5 goto end_name
  r8 = u8[r6 + r7]
  u8[name + r7] = r8
  r7 = r7 + 1
  goto copy_name
end_name:
  check r7 < name_size  # Bug: a full name leaves no room for its zero.
  u8[name + r7] = 0
  r11 = 1
  goto next_chunk

size_chunk:
  if r5 != 4 goto bad
  r7 = u16[r6]
  r8 = u16[r6 + 2]
  r7 = r7 / r8  # Bug: the height may be 0.
  if r7 > 3 goto bad
  goto next_chunk

stamp_chunk:
  if r5 != 1 goto bad
  check r10 < max_stamps  # Bug: nothing limits the stamps.
  r7 = u8[r6]
  u8[stamps + r10] = r7
  r10 = r10 + 1
  goto next_chunk

note_chunk:
  r12 = urgent
  call skip_prefix
  if r7 == 0 goto next_chunk
  if r7 == r5 goto bad
  r8 = u8[r6 + r7]
  r8 = r8 - '0'
  check r8 <= 9  # Bug: a priority may not be a digit.
  goto next_chunk

# Reads the chunks again, from an offset.
back_chunk:
  if r5 != 1 goto bad
  r7 = u8[r6]
  if r7 > r1 goto bad
  if r10 != 0 goto bad
  r2 = r0 + r7  # Bug: that can go on forever.
  goto next_chunk

# Its body is a hash of all that comes before.
seal_chunk:
  if r5 != 4 goto bad
  r7 = r0
  r8 = 0
hash:
  r9 = u8[r7]
  r8 = r8 * 31
  r8 = r8 + r9
  r7 = r7 + 1
  if r7 < r6 goto hash
  r9 = u32[r6]
  if r9 != r8 goto bad
  check r11 == 1  # Bug: a sealed card may have no name.
done:
  accept
bad:
  reject

# Sets r7 to the length of the string at r12 if the body begins with it, and otherwise to 0.
skip_prefix:
  r7 = 0
compare:
  r8 = u8[r12 + r7]
  if r8 == 0 goto matched
  if r7 == r5 goto differs
  r9 = u8[r6 + r7]
  if r9 != r8 goto differs
  r7 = r7 + 1
  goto compare
differs:
  r7 = 0
matched:
  return
