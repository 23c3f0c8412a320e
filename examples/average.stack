; These scores average 82, but
; this ends with 62. Why?

array scores[5] = 72 85 90 64 99
cell total

func main
    push 5
    call add_up
    load total
    push 5
    div
    dup
    print "average:"
end

; Adds `count` scores to total.
func add_up count
    local i
    push 0
    store i
again:
    load total
    load i
    load scores[]
    add
    store total
    load i
    push 1
    add
    dup
    store i
    load count
    push 1
    sub
    lt
    jnz again
end
