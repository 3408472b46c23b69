// Prints the most bytes of stack that each call wrote to, over many shapes and kinds of damage. Each
// call runs on a stack of its own, which is filled with a pattern first. test/stack.sh builds
// this. With any argument, it tries every shape, which takes a minute or so.
#include "stack.h"
#include <stdio.h>
#include <stdlib.h>
#include <string.h>
#include <ucontext.h>

enum { stack_size = 1 << 20, pattern = 0xa5 };

static int rows, columns, strength;
static stack_Code code;
static uint64_t grid[64], data[64];
static stack_Wires known;
static stack_Accept accept;

#define GRID ((stack_MutableU64Slice){grid, rows})
#define DATA ((stack_MutableU64Slice){data, stack_data_rows(&code)})

static void new_code(void) { code = stack_new(rows, columns, strength).ok; }
static void encode(void) { stack_encode(&code, (stack_U64Slice){data, DATA.size}, GRID); }
static void decode(void) { stack_decode(&code, GRID, DATA, accept); }
static void decode_known(void) { stack_decode_known(&code, GRID, DATA, &known, accept); }

enum { NEW, ENCODE, DECODE, DECODE_KNOWN, CALL_COUNT };
static const char *const names[] = {"new", "encode", "decode", "decode_known"};
static void (*const calls[])(void) = {new_code, encode, decode, decode_known};
static unsigned char stacks[CALL_COUNT][stack_size];

static void run(int call) {
  ucontext_t caller, callee;
  getcontext(&callee);
  callee.uc_stack = (stack_t){.ss_sp = stacks[call], .ss_size = stack_size};
  callee.uc_link = &caller;
  makecontext(&callee, calls[call], 0);
  swapcontext(&caller, &callee);
}

static uint64_t noise(void) { return (uint64_t)mrand48() << 32 | (uint32_t)mrand48(); }

// Stores zeros, since the damage alone steers a decode. Then it spoils some wires, and knows some.
static void try_damage(int call, int broken_count, int known_count) {
  memset(data, 0, sizeof data);
  run(ENCODE);
  known = (stack_Wires){0, 0};
  for (int i = 0; i < broken_count; i++) {
    int wire = lrand48() % (rows + columns);
    if (wire < rows) {
      grid[wire] ^= noise();
      known.rows |= (uint64_t)(i < known_count) << wire;
    } else {
      for (int row = 0; row < rows; row++) grid[row] ^= noise() & (uint64_t)1 << (wire - rows);
      known.columns |= (uint64_t)(i < known_count) << (wire - rows);
    }
  }

  accept = lrand48() % 2 ? stack_Accept_low_rank : stack_Accept_few_wires;
  run(call);
}

// These are at the edges of the codec's methods.
static bool is_sampled(int side) { return side == 3 || side % 16 <= 1 || side == 63; }

int main(int argument_count, char **arguments) {
  memset(stacks, pattern, sizeof stacks);
  for (rows = 3; rows <= 64; rows++) {
    for (columns = 3; columns <= 64; columns++) {
      if (argument_count == 1 && !(is_sampled(rows) && is_sampled(columns))) continue;
      for (strength = 1; 2 * strength < rows && 2 * strength < columns; strength++) {
        run(NEW);
        for (int count = 0; count <= strength + 1; count++) {
          try_damage(DECODE, count, 0);
          try_damage(DECODE_KNOWN, strength + count, 2 * count);
          try_damage(DECODE_KNOWN, count, 0);
        }

        stack_drop_Code(&code);
      }
    }
  }

  for (int call = 0; call < CALL_COUNT; call++) {
    int untouched = 0;
    while (stacks[call][untouched] == pattern) untouched++;
    printf("%s %d\n", names[call], stack_size - untouched);
  }
}
