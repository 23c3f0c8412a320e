; Prints factorials until one is
; too large for the machine.

cell last

func main
    say "Factorials"
next:
    load last
    push 1
    add
    dup
    store last
    call factorial
    print
    jump next
end

func factorial n
    load n
    jnz recurse
    push 1
    ret
recurse:
    load n
    load n
    push 1
    sub
    call factorial
    mul
end
