#!/bin/sh
# Runs the built program, $PROGRAM, with every way of giving it an input and an output. If they're
# one file it has to refuse and leave that alone, and if they're two it has to do the job.
set -eu

printf 'Tea\tشاي\n' > pairs
"$PROGRAM" pack pairs -o packed 2> report
printf 'Coffee\tقهوة\n' > next
"$PROGRAM" diff packed next -o update 2> report
"$PROGRAM" apply packed update -o updated
ln -s input input.link
ln -s other other.link
failed=0

# Takes a command, the file that it's given, the one that it should make, and how to reach each.
check() {
  command=$1 given=$2 wanted=$3 from=$4 to=$5
  for target in input other; do
    cat "$given" > input
    ln -f input input.twin
    : > other
    line="$command $from $(echo "$to" | sed "s/TARGET/$target/")"
    code=0
    eval "\"\$PROGRAM\" $line" 2> report || code=$?
    if [ $target = input ]; then
      [ $code = 2 ] && grep -q 'would overwrite the input' report
    else
      [ $code = 0 ] && cmp -s other "$wanted"
    fi && cmp -s input "$given" || { echo "wrong, with exit code $code: $line"; failed=1; }
  done
}

for way_in in input input.link input.twin '- < input' '- <> input' '/dev/stdin < input'; do
  for stream in '>> TARGET' '1<> TARGET'; do
    check get packed pairs "$way_in 1" "$stream"
    check unpack packed pairs "$way_in" "$stream"
  done

  for way_out in '-o TARGET' '-o TARGET.link' '-o - >> TARGET' '-o /dev/stdout >> TARGET'; do
    check pack pairs packed "$way_in" "$way_out"
    check unpack packed pairs "$way_in" "$way_out"
    check diff packed update "$way_in next" "$way_out"
    check diff next update "packed $way_in" "$way_out"
    check apply packed updated "$way_in update" "$way_out"
    check apply update updated "packed $way_in" "$way_out"
    check apply update updated "packed update $way_in" "$way_out"
  done
done

# The shell empties this file before the program starts, but that mustn't pass for a success.
if "$PROGRAM" pack input -o - > input 2> report; then echo 'packed an emptied file'; failed=1; fi

# The text would be empty by the time that it was read, and the update would drop every pair.
code=0
cat packed | "$PROGRAM" diff - /dev/stdin -o other 2> report || code=$?
if [ $code != 2 ]; then echo 'read both inputs from one pipe'; failed=1; fi

code=0
cat update | "$PROGRAM" apply packed - update /dev/stdin -o other 2> report || code=$?
if [ $code != 2 ]; then echo 'read two updates from one pipe'; failed=1; fi

# One device can be both streams, as a terminal is. This one gets as far as being read.
code=0
"$PROGRAM" pack - -o - < /dev/null > /dev/null 2> report || code=$?
[ $code = 1 ]
grep -q 'the text is empty' report

exit $failed
