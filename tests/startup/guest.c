// Loads a stack from standard input, and enters the C library's own startup code with it.

#include <stdio.h>
#include <stdlib.h>
#include <sys/auxv.h>

__asm__(
    ".text\n"
    ".globl enter\n"
    "enter:\n"
    // mmap(0x2000000000, 1 MiB, read and write, private, fixed and anonymous)
    "  mov $9, %eax; movabs $0x2000000000, %rdi; mov $0x100000, %esi; mov $3, %edx\n"
    "  mov $0x32, %r10d; mov $-1, %r8; xor %r9d, %r9d; syscall\n"
    // read(0, top - 4096, 4096)
    "  xor %eax, %eax; xor %edi, %edi; movabs $0x2000100000 - 3 - 4096, %rsi\n"
    "  mov $4096, %edx; syscall\n"
    "  mov (%rsi), %rsp; xor %edx, %edx; jmp _start\n");

int main(int argc, char **argv, char **envp) {
  for (int i = 0; i < argc; i++) printf("[%s]", argv[i]);
  printf("\n");
  for (char **variable = envp; *variable; variable++) printf("[%s]", *variable);
  printf("\n%s %lu %.16s %s %s\n", getenv("TZ"), getauxval(AT_PAGESZ), (char *)getauxval(AT_RANDOM),
         (char *)getauxval(AT_PLATFORM), (char *)getauxval(AT_EXECFN));
  return 0;
}
