// A stand-in for the support line, which prints each clip and pause in place of playing it.
// It exits with 1 if a word has no recording, and with 2 if it couldn't prepare the message at all.
#include <stdio.h>
#include <stdlib.h>
#include <string.h>
#include "phone_prompts.h"

static const char usage[] =
    "usage: say [--day-first] [--pounds | --euros] CLIP_LIST < MESSAGE\n"
    "       say --vocabulary\n";

static void give_up(const char *what) {
  perror(what);
  exit(2);
}

static char *read_all(FILE *file, const char *name, size_t *size) {
  char *text = NULL;
  *size = 0;
  for (size_t capacity = 4096; !feof(file); capacity *= 2) {
    if (!(text = realloc(text, capacity))) give_up(name);
    *size += fread(text + *size, 1, capacity - *size, file);
    if (ferror(file)) give_up(name);
  }
  return text;
}

// Returns a name for each line. Their capacity is 0, which tells the library that they're ours.
static phone_prompts_TextSlice split_lines(const char *text, size_t size) {
  size_t most = 1, count = 0;
  for (size_t at = 0; at < size; at++) most += text[at] == '\n';
  phone_prompts_Text *names = calloc(most, sizeof *names);
  if (!names) give_up("clip list");

  for (size_t start = 0, end; start < size; start = end + 1) {
    for (end = start; end < size && text[end] != '\n';) end++;
    names[count++] = (phone_prompts_Text){.data = text + start, .size = end - start};
  }
  return (phone_prompts_TextSlice){names, count};
}

static void play(const char *title, phone_prompts_StepList steps, phone_prompts_TextSlice clips) {
  printf("%s:", title);
  for (size_t i = 0; i < steps.size; i++) {
    phone_prompts_Step step = steps.data[i];
    if (step.kind == phone_prompts_Step_clip) {
      printf(" [%.*s]", (int)clips.data[step.clip].size, clips.data[step.clip].data);
    } else {
      printf(" %lld", (long long)step.pause_ms);
    }
  }
  putchar('\n');
}

static int say(phone_prompts_Str message, phone_prompts_TextSlice clips,
               phone_prompts_Conventions conventions) {
  // Inside TRY, text that isn't UTF-8 or a lack of memory ends this call, and not the process.
  phone_prompts_Heap heap = {0};
  phone_prompts_PromptsOrUnrecorded result;
  phone_prompts_TryStatus status =
      phone_prompts_TRY(&heap, result = phone_prompts_prepare(message, clips, &conventions));
  if (status != phone_prompts_RETURNED) {
    fprintf(stderr, "can't prepare the message: %s\n", phone_prompts_stopped());
    phone_prompts_free_heap(&heap);
    return 2;
  }

  bool is_playable = result.kind == phone_prompts_PromptsOrUnrecorded_ok;
  if (is_playable) {
    play("first", result.ok.first, clips);
    play("repeat", result.ok.repeat, clips);
  } else {
    for (size_t i = 0; i < result.failed.words.size; i++) {
      phone_prompts_Text word = result.failed.words.data[i];
      fprintf(stderr, "no recording: %.*s\n", (int)word.size, word.data);
    }
  }

  phone_prompts_free_heap(&heap);  // This frees the result too.
  return is_playable ? 0 : 1;
}

static void print_vocabulary(void) {
  phone_prompts_TextList words = phone_prompts_vocabulary();
  for (size_t i = 0; i < words.size; i++) printf("%.*s\n", (int)words.data[i].size, words.data[i].data);
  phone_prompts_drop_TextList(&words);
}

static void finish_output(void) {
  if (fflush(stdout) || ferror(stdout)) give_up("output");
}

int main(int argc, char **argv) {
  if (argc == 2 && !strcmp(argv[1], "--vocabulary")) {
    print_vocabulary();
    finish_output();
    return 0;
  }

  phone_prompts_Conventions conventions = {
      .date_order = phone_prompts_DateOrder_month_first,
      .currency = phone_prompts_Currency_dollars,
  };
  bool is_understood = argc >= 2;
  for (int i = 1; i < argc - 1; i++) {
    if (!strcmp(argv[i], "--day-first")) conventions.date_order = phone_prompts_DateOrder_day_first;
    else if (!strcmp(argv[i], "--pounds")) conventions.currency = phone_prompts_Currency_pounds;
    else if (!strcmp(argv[i], "--euros")) conventions.currency = phone_prompts_Currency_euros;
    else is_understood = false;
  }
  if (!is_understood) {
    fputs(usage, stderr);
    return 2;
  }

  const char *path = argv[argc - 1];
  FILE *file = fopen(path, "r");
  if (!file) give_up(path);
  size_t list_size, message_size;
  char *list = read_all(file, path, &list_size);
  fclose(file);
  char *message = read_all(stdin, "message", &message_size);

  phone_prompts_TextSlice clips = split_lines(list, list_size);
  int status = say((phone_prompts_Str){message, message_size}, clips, conventions);
  free((void *)clips.data);
  free(message);
  free(list);
  finish_output();
  return status;
}
