payment,attempt,ruling,by
P5,1,overrule receiving_bank credit failed,op1
P5,1,overrule receiving_bank credit failed,op2
