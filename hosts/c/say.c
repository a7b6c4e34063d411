// A stand-in for the support line, which prints each clip and pause in place of playing it.
// It exits with 1 if a word has no recording, with 2 if it couldn't prepare the message at all, and
// with 3 if a template or its fields have mistakes.
#include <stdio.h>
#include <stdlib.h>
#include <string.h>
#include "phone_prompts.h"

static const char usage[] =
    "usage: say [--day-first] [--pounds | --euros] CLIP_LIST < MESSAGE\n"
    "       say [--day-first] [--pounds | --euros] --template [--field NAME KIND VALUE]... CLIP_LIST < TEMPLATE\n"
    "       say --vocabulary\n"
    "A KIND is code, phone, date, count, price, text or name.\n";

static void give_up(const char *what) {
  perror(what);
  exit(2);
}

static char *read_all(FILE *file, const char *name, size_t *size) {
  char *text = NULL;
  *size = 0;
  for (size_t capacity = 4096; !feof(file); capacity *= 2) {
    if (!(text = realloc(text, capacity))) give_up(name);
    *size += fread(text + *size, 1, capacity - *size, file);
    if (ferror(file)) give_up(name);
  }
  return text;
}

// Returns a name for each line. Their capacity is 0, which tells the library that they're ours.
static phone_prompts_TextSlice split_lines(const char *text, size_t size) {
  size_t most = 1, count = 0;
  for (size_t at = 0; at < size; at++) most += text[at] == '\n';
  phone_prompts_Text *names = calloc(most, sizeof *names);
  if (!names) give_up("clip list");

  for (size_t start = 0, end; start < size; start = end + 1) {
    for (end = start; end < size && text[end] != '\n';) end++;
    names[count++] = (phone_prompts_Text){.data = text + start, .size = end - start};
  }
  return (phone_prompts_TextSlice){names, count};
}

static void play(const char *title, phone_prompts_StepList steps, phone_prompts_TextSlice clips) {
  printf("%s:", title);
  for (size_t i = 0; i < steps.size; i++) {
    phone_prompts_Step step = steps.data[i];
    if (step.kind == phone_prompts_Step_clip) {
      printf(" [%.*s]", (int)clips.data[step.clip].size, clips.data[step.clip].data);
    } else {
      printf(" %lld", (long long)step.pause_ms);
    }
  }
  putchar('\n');
}

static int report_stop(phone_prompts_Heap *heap) {
  fprintf(stderr, "can't prepare the message: %s\n", phone_prompts_stopped());
  phone_prompts_free_heap(heap);
  return 2;
}

static void report(const char *problem, phone_prompts_Text subject) {
  fprintf(stderr, "%s: %.*s\n", problem, (int)subject.size, subject.data);
}

static void report_unrecorded(phone_prompts_TextList words) {
  for (size_t i = 0; i < words.size; i++) report("no recording", words.data[i]);
}

static void report_mistakes(phone_prompts_MistakeList mistakes) {
  for (size_t i = 0; i < mistakes.size; i++) {
    phone_prompts_Mistake mistake = mistakes.data[i];
    switch (mistake.kind) {
      case phone_prompts_Mistake_stray_brace:
        fprintf(stderr, "stray brace at byte: %lld\n", (long long)mistake.stray_brace);
        break;
      case phone_prompts_Mistake_touching: report("slot touches its neighbor", mistake.touching); break;
      case phone_prompts_Mistake_no_field: report("no field", mistake.no_field); break;
      case phone_prompts_Mistake_several_fields: report("several fields", mistake.several_fields); break;
      case phone_prompts_Mistake_misfit: report("value doesn't fit", mistake.misfit); break;
    }
  }
}

static int say(phone_prompts_Str message, phone_prompts_TextSlice clips,
               phone_prompts_Conventions conventions) {
  // Inside TRY, text that isn't UTF-8 or a lack of memory ends this call, and not the process.
  phone_prompts_Heap heap = {0};
  phone_prompts_PromptsOrUnrecorded result;
  phone_prompts_TryStatus status =
      phone_prompts_TRY(&heap, result = phone_prompts_prepare(message, clips, &conventions));
  if (status != phone_prompts_RETURNED) return report_stop(&heap);

  bool is_playable = result.kind == phone_prompts_PromptsOrUnrecorded_ok;
  if (is_playable) {
    play("first", result.ok.first, clips);
    play("repeat", result.ok.repeat, clips);
  } else {
    report_unrecorded(result.failed.words);
  }

  phone_prompts_free_heap(&heap);  // This frees the result too.
  return is_playable ? 0 : 1;
}

static int say_template(phone_prompts_Str template, phone_prompts_FieldSlice fields,
                        phone_prompts_TextSlice clips, phone_prompts_Conventions conventions) {
  phone_prompts_Heap heap = {0};
  phone_prompts_TemplatePromptsOrMistakesOrUnrecorded result;
  phone_prompts_TryStatus status = phone_prompts_TRY(
      &heap, result = phone_prompts_prepare_template(template, fields, clips, &conventions));
  if (status != phone_prompts_RETURNED) return report_stop(&heap);

  int exit_status = 0;
  if (result.kind == phone_prompts_TemplatePromptsOrMistakesOrUnrecorded_ok) {
    play("first", result.ok.first, clips);
    play("repeat", result.ok.repeat, clips);
    for (size_t i = 0; i < fields.size; i++) {
      printf("field ");
      play(fields.data[i].name.data, result.ok.fields.data[i], clips);
    }
    for (size_t i = 0; i < result.ok.spelled.size; i++) {
      phone_prompts_Text word = result.ok.spelled.data[i];
      printf("spelled: %.*s\n", (int)word.size, word.data);
    }
  } else if (result.failed.kind == phone_prompts_MistakesOrUnrecorded_Mistakes) {
    report_mistakes(result.failed.Mistakes.list);
    exit_status = 3;
  } else {
    report_unrecorded(result.failed.Unrecorded.words);
    exit_status = 1;
  }

  phone_prompts_free_heap(&heap);
  return exit_status;
}

// Makes a field of the three arguments NAME KIND VALUE. Returns false if there's no such kind.
static bool parse_field(char **arguments, phone_prompts_Field *field) {
  static const char *const kinds[] = {
      [phone_prompts_Kind_code] = "code",   [phone_prompts_Kind_phone] = "phone",
      [phone_prompts_Kind_date] = "date",   [phone_prompts_Kind_count] = "count",
      [phone_prompts_Kind_price] = "price", [phone_prompts_Kind_text] = "text",
      [phone_prompts_Kind_name] = "name",
  };
  for (phone_prompts_Kind kind = 0; kind < sizeof kinds / sizeof *kinds; kind++) {
    if (strcmp(arguments[1], kinds[kind])) continue;
    *field = (phone_prompts_Field){
        .name = {.data = arguments[0], .size = strlen(arguments[0])},
        .kind = kind,
        .value = {.data = arguments[2], .size = strlen(arguments[2])},
    };
    return true;
  }
  return false;
}

static void print_vocabulary(void) {
  phone_prompts_TextList words = phone_prompts_vocabulary();
  for (size_t i = 0; i < words.size; i++) printf("%.*s\n", (int)words.data[i].size, words.data[i].data);
  phone_prompts_drop_TextList(&words);
}

static void finish_output(void) {
  if (fflush(stdout) || ferror(stdout)) give_up("output");
}

int main(int argc, char **argv) {
  if (argc == 2 && !strcmp(argv[1], "--vocabulary")) {
    print_vocabulary();
    finish_output();
    return 0;
  }

  phone_prompts_Conventions conventions = {
      .date_order = phone_prompts_DateOrder_month_first,
      .currency = phone_prompts_Currency_dollars,
  };
  phone_prompts_Field *fields = calloc(argc, sizeof *fields);
  if (!fields) give_up("fields");
  size_t field_count = 0;
  bool is_template = false, is_understood = argc >= 2;
  for (int i = 1; i < argc - 1; i++) {
    if (!strcmp(argv[i], "--day-first")) conventions.date_order = phone_prompts_DateOrder_day_first;
    else if (!strcmp(argv[i], "--pounds")) conventions.currency = phone_prompts_Currency_pounds;
    else if (!strcmp(argv[i], "--euros")) conventions.currency = phone_prompts_Currency_euros;
    else if (!strcmp(argv[i], "--template")) is_template = true;
    else if (!strcmp(argv[i], "--field") && i + 3 < argc - 1) {
      if (!parse_field(&argv[i + 1], &fields[field_count++])) is_understood = false;
      i += 3;
    } else is_understood = false;
  }
  if (!is_understood || (field_count > 0 && !is_template)) {
    fputs(usage, stderr);
    free(fields);
    return 2;
  }

  const char *path = argv[argc - 1];
  FILE *file = fopen(path, "r");
  if (!file) give_up(path);
  size_t list_size, message_size;
  char *list = read_all(file, path, &list_size);
  fclose(file);
  char *message = read_all(stdin, "message", &message_size);

  phone_prompts_TextSlice clips = split_lines(list, list_size);
  phone_prompts_Str text = {message, message_size};
  int status = is_template
                   ? say_template(text, (phone_prompts_FieldSlice){fields, field_count}, clips, conventions)
                   : say(text, clips, conventions);
  free(fields);
  free((void *)clips.data);
  free(message);
  free(list);
  finish_output();
  return status;
}
