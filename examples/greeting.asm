# A greeting is "HI", a byte that gives a length, and a name of that length.
# r0 is the address of the input, and r1 is its size.
  if r1 < 3 goto bad
  r2 = u16[r0]
  if r2 != 'HI' goto bad
  r3 = u8[r0 + 2]
next:
  if r4 == r3 goto done
  r5 = u8[r0 + r4 + 3]
  if r5 < 'A' goto bad
  r4 = r4 + 1
  goto next
done:
  accept
bad:
  reject
